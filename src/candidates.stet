// Decides who is offered an open shift, and in what order.
import parallel
import ./cover { Effects, Refusal, Verdict }
import ./ledgers { Driver, Ledger }
import ./spans { Span, Timeline, minutes_per_day }

pub data Candidate {
  name: Text,
  is_unrostered: Bool,
  minutes: Int,  // The time on duty in the seven days that end with the shift.
  effects: Effects,
}

// The lowest is the best. Someone who has left, or whose leave isn't recorded, would otherwise come
// first as the best rested.
fn Candidate.rank(self) -> (Bool, Int, Int, Int) {
  new_debt = @effects.new_debts.sum(debt => debt.minutes)
  debts_affected = @effects.new_debts.size
    + @effects.moved_repayments.size
    + if @effects.shortens_weekly_rest { 1 } else { 0 }
  (@is_unrostered, new_debt, debts_affected, @minutes)
}

fn Candidate.of(driver: Driver, shift: Span, effects: Effects) -> Candidate {
  week = Span { start: shift.end - 7 * minutes_per_day, end: shift.end }
  Candidate {
    name: driver.name,
    is_unrostered: driver.rostered().is_empty(),
    minutes: Timeline.of(driver.duties() + [shift]).minutes_within(week),
    effects,
  }
}

pub data RuledOut { name: Text, refusal: Refusal }

// The drivers who can take a shift, best first, and the others by name.
pub data Choices { able: List<Candidate>, unable: List<RuledOut> }

pub fn for_shift(ledger: Ledger, shift: Span) -> Choices {
  // The drivers who are listed as able are exactly those whose verdict suggests them.
  claim if succeeds { are_suggested(result.able, ledger, shift) }
  claim if succeeds {
    every _, driver in ledger.drivers {
      ledger.assess(driver, shift) is :refused(..)
        or any each in result.able { each.name == driver.name }
    }
  }

  drivers = ledger.drivers_by_name()
  gather(drivers, drivers.map(driver => ledger.assess(driver, shift)), shift)
}

// Returns the first three that `for_shift` would give for each shift. It judges them driver by
// driver, since that shares half of the work among the shifts.
pub fn best_for_each(ledger: Ledger, shifts: [Span]) -> List<List<Candidate>> {
  proved require shifts.all_distinct(shift => shift)
  claim if succeeds {
    result.size == shifts.size
      and every at, shift in shifts { are_suggested(result[at], ledger, shift) }
  }

  if shifts.is_empty() { return [] }
  drivers = ledger.drivers_by_name()
  verdicts = parallel.map(drivers, driver => ledger.assess_each(driver, shifts))
  prove every row, driver in drivers {
    verdicts[row].size == shifts.size and every at, shift in shifts {
      ledger.assess(driver, shift) returns verdict and verdicts[row][at] == verdict
    }
  }

  var best = List<List<Candidate>>()
  for at, shift in shifts {
    invariant best.size == at
    invariant every done in 0..at { are_suggested(best[done], ledger, shifts[done]) }

    choices = gather(drivers, verdicts.map(own => own[at]), shift)
    best.push(choices.able.first_items(3))
  }

  best
}

// Each driver's verdict is the one at the same position. Those who tie keep their order.
fn gather(drivers: [Driver], verdicts: [Verdict], shift: Span) -> Choices {
  proved require verdicts.size == drivers.size
  claim every each in result.able {
    any at, driver in drivers { driver.name == each.name and verdicts[at] is :suggested(..) }
  }

  claim every at, driver in drivers {
    verdicts[at] is :refused(..) or any each in result.able { each.name == driver.name }
  }

  var able = List<Candidate>(), unable = List<RuledOut>()
  for at, driver in drivers {
    match verdicts[at] {
      :suggested(effects) => able.push(Candidate.of(driver, shift, effects))
      :refused(refusal) => unable.push(RuledOut { name: driver.name, refusal })
    }
  }

  able.sort_by(each => each.rank())
  Choices { able, unable }
}

spec fn are_suggested(listed: [Candidate], ledger: Ledger, shift: Span) -> Bool {
  every each in listed {
    any _, driver in ledger.drivers {
      driver.name == each.name and ledger.assess(driver, shift) is :suggested(..)
    }
  }
}
