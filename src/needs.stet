// Decides what `due` asks for: the time off that the roster doesn't yet give in time.
import ./accounts { Account, is_given_back }
import ./debts { Debt }
import ./ledgers { Driver, Ledger }
import ./limits { Agreement }
import ./spans { minutes_per_day }

pub data Need { driver: Text, deadline: Int, is_overdue: Bool, time_off: TimeOff }

pub type TimeOff = repayment(Debt, RestMinutes) | begin_weekly_rest | complete_weekly_rest

// How long a rest of each kind has to be, to repay a debt.
pub data RestMinutes { daily: Int, weekly: Int }

pub fn by_deadline(ledger: Ledger, days: u16) -> List<Need> {
  claim if succeeds {
    every _, driver in ledger.drivers { shows_overdue(result, driver, ledger.account(driver)) }
  }

  until = ledger.horizon().actual_end + Int(days) * minutes_per_day
  drivers = ledger.drivers_by_name()
  var needs = List<Need>()
  for at, driver in drivers {
    invariant every done in drivers[..at] { shows_overdue(needs, done, ledger.account(done)) }

    account = ledger.account(driver)
    needs += debt_needs(driver, account, ledger.agreement, until)
      + weekly_needs(driver, account, ledger.agreement, until)
  }

  needs.sorted_by(need => need.deadline)
}

// A debt that's past its deadline is among the needs, however long ago it fell due, and is marked
// as overdue just when `debts` says so.
spec fn shows_overdue(needs: [Need], driver: Driver, account: Account) -> Bool {
  every debt in account.debts {
    debt.deadline > account.horizon.actual_end
      or is_given_back(debt, account)
      or any need in needs {
        need.driver == driver.name
          and need.deadline == debt.deadline
          and need.is_overdue == (account.status(debt) is :overdue)
      }
  }
}

fn debt_needs(driver: Driver, account: Account, agreement: Agreement, until: Int) -> List<Need> {
  proved require until >= account.horizon.actual_end
  claim shows_overdue(result, driver, account)

  now = account.horizon.actual_end
  last_sign_off = driver.worked.map(duty => duty.end).max() else now
  account.pressing_debts(until).map(debt => Need {
    driver: driver.name,
    deadline: debt.deadline,
    is_overdue: account.status(debt) is :overdue,
    time_off: :repayment(debt, rests_to_repay(debt, agreement, last_sign_off, now)),
  })
}

fn weekly_needs(driver: Driver, account: Account, agreement: Agreement, until: Int) -> List<Need> {
  account.weekly_needs(agreement).filter_map(weekly => {
    (deadline, time_off) = match weekly {
      :begin_by(minute) => (minute, TimeOff.begin_weekly_rest)
      :stay_off_until(minute) => (minute, TimeOff.complete_weekly_rest)
    }

    if deadline > until { return none }
    is_overdue = deadline <= account.horizon.actual_end
    Need { driver: driver.name, deadline, is_overdue, time_off }
  })
}

// A rest is judged by the limits in force when it begins. The one that repays the debt may be under
// way already, or may begin under any limits that are to come.
fn rests_to_repay(debt: Debt, agreement: Agreement, last_sign_off: Int, now: Int) -> RestMinutes {
  claim every start in last_sign_off..Int.max_value() {
    if start < debt.deadline or debt.deadline <= now {
      result.daily - agreement.at(start).daily_rest.ordinary.minutes >= debt.minutes
        and result.weekly - agreement.at(start).weekly_rest.ordinary.minutes >= debt.minutes
    }
  }

  last_start = if debt.deadline <= now { Int.max_value() } else { debt.deadline - 1 }
  daily = agreement.longest_rest(last_sign_off, last_start, :daily)
  weekly = agreement.longest_rest(last_sign_off, last_start, :weekly)
  RestMinutes { daily: daily + debt.minutes, weekly: weekly + debt.minutes }
}
