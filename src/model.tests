// Compares the rules with a slow model on random rosters. The model is written from README.md. It
// marks off a diary hour by hour, under the usual limits, and calls none of the program's code.
import random
import ./accounts { Account, Horizon }
import ./cover
import ./samples { usual_agreement }
import ./spans { Span }

const diary_hours = 45 * 24

// These lie on both sides of each limit, and the common ones are repeated.
const gap_hours: [Int] = [2, 4, 5, 9, 9, 10, 11, 11, 11, 12, 13, 16, 23, 24, 33, 44, 45, 47, 62]
const duty_hours: [Int] = [3, 5, 8, 8, 10, 13, 15]

fn pick(edit rng: random.Rng, choices: [Int]) -> Int { choices[rng.below(choices.size)] }

fn in_minutes(start: Int, end: Int) -> Span { Span { start: start * 60, end: end * 60 } }

fn random_duties(edit rng: random.Rng, from: Int, until: Int) -> List<Span> {
  var duties = List<Span>(), hour = from
  while hour < until {
    end = hour + pick(edit rng, duty_hours)
    duties.push(in_minutes(hour, end))
    hour = end + pick(edit rng, gap_hours)
  }

  duties
}

fn horizon(actual_hours: Int) -> Horizon {
  Horizon { actual_end: actual_hours * 60, roster_end: diary_hours * 60 }
}

// Says for each hour whether the driver is on duty.
fn diary_of(duties: [Span]) -> List<Bool> {
  List.filled_by(diary_hours, hour => duties.any(duty => duty.start <= hour * 60 < duty.end))
}

// Returns the first and the after-last hour of each free stretch that follows a duty.
fn free_stretches(diary: [Bool]) -> List<(Int, Int)> {
  var stretches = List<(Int, Int)>()
  for hour in 1..diary.size {
    if diary[hour] or not diary[hour - 1] { continue }
    stretches.push((hour, hour + (diary[hour..].find(true) else (diary.size - hour))))
  }

  stretches
}

fn weekly_rests(diary: [Bool]) -> List<(Int, Int)> {
  var chosen = List<(Int, Int)>(), week_start = diary.find(true) else 0
  loop {
    later = free_stretches(diary).filter(((from, to)) => from > week_start and to - from >= 24)
    var best = later.first() else return chosen
    for (from, to) in later {
      if from <= week_start + 144 and to - from >= min(best.1 - best.0, 45) { best = (from, to) }
    }

    chosen.push(best)
    week_start = best.1
  }
}

data Owed { since: Int, hours: Int, deadline: Int, repaid_from: Int? = none }

fn model_debts(diary: [Bool]) -> List<Owed> {
  weekly = weekly_rests(diary)
  var owed = List<Owed>(), is_spare = List.filled(diary.size, false)
  for (from, to) in free_stretches(diary).filter(((from, to)) => to - from > 4) {
    (needed, days) = if weekly.has((from, to)) { (45, 21) } else { (11, 7) }
    for hour in from..to { is_spare[hour] = hour - from >= needed }
    if to - from < needed {
      owed.push(Owed { since: to, hours: needed - (to - from), deadline: to + days * 24 })
    }
  }

  owed.sort_by(debt => debt.deadline)
  for must_be_in_time in [true, false] {
    for edit debt in owed {
      latest = if must_be_in_time { min(debt.deadline, diary.size) } else { diary.size }
      for hour in debt.since..=latest - debt.hours {
        if debt.repaid_from is none and not is_spare[hour..hour + debt.hours].has(false) {
          debt.repaid_from = hour
          for used in hour..hour + debt.hours { is_spare[used] = false }
        }
      }
    }
  }

  owed
}

// Measures the run of work around an hour on duty, as far as `gap` free hours on each side.
fn run_around(diary: [Bool], hour: Int, gap: Int) -> Int {
  var first = hour, last = hour
  for other in hour..diary.size {
    if diary[other] and other - last <= gap { last = other }
  }

  for other in reverse 0..hour {
    if diary[other] and first - other <= gap { first = other }
  }

  last + 1 - first
}

fn is_limit_broken(diary: [Bool], start: Int, end: Int) -> Bool {
  for first in start - 167..end {
    if diary[max(first, 0)..first + 168].count(is_on => is_on) > 70 { return true }
  }

  free_stretches(diary).any(((from, to)) => (to == start or from == end) and 4 < to - from < 9)
    or run_around(diary, start, 5) > 15
    or run_around(diary, start, 24) > 144
}

fn is_harmed(debt: Owed, before: [Owed]) -> Bool {
  repaid_from = debt.repaid_from else 1_000_000
  repaid_from + debt.hours > debt.deadline and not before.any(was => {
    (was.since, was.hours) == (debt.since, debt.hours)
      and repaid_from <= (was.repaid_from else 1_000_000)
  })
}

fn model_verdict(duties: [Span], start: Int, end: Int) -> Text {
  before = diary_of(duties)
  after = diary_of(duties + [in_minutes(start, end)])
  if before[start..end].has(true) { return "on duty" }
  if is_limit_broken(after, start, end) { return "limit" }
  owed_before = model_debts(before)
  if model_debts(after).any(debt => is_harmed(debt, owed_before)) { "debt" } else { "suggested" }
}

test "debts and their repayments match the model's" (seed: u64) {
  var rng = random.new(seed)
  duties = random_duties(edit rng, 0, 40 * 24)
  found = Account.of(duties, usual_agreement(), horizon(0)).debts.map(debt => Owed {
    since: debt.rest.end / 60,
    hours: debt.minutes / 60,
    deadline: debt.deadline / 60,
    repaid_from: debt.repayment.map(block => block.start / 60),
  })

  expect found == model_debts(diary_of(duties))
}

test "verdicts on open shifts match the model's, and every kind comes up" {
  set_time_limit(120s)
  var rng = random.new(1), seen = Map<Text, Int>()
  for _ in 0..3000 {
    duties = random_duties(edit rng, 0, 35 * 24)
    start = rng.below(35 * 24)
    end = start + pick(edit rng, duty_hours)
    verdict = match cover.assess(duties, in_minutes(start, end), usual_agreement(), horizon(0)) {
      :suggested(_) => "suggested"
      :refused(:on_duty(_)) => "on duty"
      :refused(:breaks_limit(_)) => "limit"
      :refused(:loses_repayment(_) | :makes_unrepaid_debt(_)) => "debt"
    }

    expect verdict == model_verdict(duties, start, end)
    seen.increment(verdict)
  }

  expect seen.size == 4 and seen.values().all(count => count >= 30)
}

test "a settled debt stays settled by the same block, whatever is worked next" (seed: u64) {
  var rng = random.new(seed)
  planned = random_duties(edit rng, 0, 40 * 24)
  for day in 1..35 {
    now = day * 24
    worked = planned.filter(duty => duty.start < now * 60)
      + random_duties(edit rng, now + pick(edit rng, [0, 0, 3, 20, 80]), 40 * 24)
    early = Account.of(planned, usual_agreement(), horizon(now))
    late = Account.of(worked, usual_agreement(), horizon(now + 24 * (1 + rng.below(5))))
    for debt in early.debts.filter(debt => early.status(debt) is :settled) {
      expect late.debts.has(debt) and late.status(debt) == :settled
    }
  }
}
