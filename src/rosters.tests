// Random limits and rosters, to the minute. They're drawn at about a sixth of life size, so that a
// working week lasts about a day and a model can afford to look at every minute.
import random { Rng }
import ./limits { Agreement, Days, Hours, Limits, RestRule, Revision, RollingLimit }
import ./spans { Span, Timeline }

// All that decides one driver's debts and breaches. Every time in it is a multiple of `tick`.
pub data Roster {
  agreement: Agreement,
  duties: List<Span>,
  end: Int,
  tick: Int = 1,
  absences: List<Span> = [],
}

pub fn Roster.away(self) -> Timeline { Timeline.of(@absences) }

pub fn Roster.with_shift(self, shift: Span) -> Roster {
  Roster { ..self, duties: @duties + [shift] }
}

// This doesn't call `Agreement.at`, which is among the things that are tested.
pub fn limits_at(agreement: Agreement, minute: Int) -> Limits {
  var found = agreement.original
  for revision in agreement.revisions {
    if revision.from <= minute { found = revision.limits }
  }

  found
}

pub fn pick(edit rng: Rng, choices: [Int]) -> Int { choices[rng.below(choices.size)] }

fn length(edit rng: Rng, low: Int, high: Int) -> Hours {
  Hours { minutes: u32(rng.between(low, high)) }
}

pub fn random_limits(edit rng: Rng) -> Limits {
  Limits {
    daily_rest: RestRule {
      ordinary: length(edit rng, 100, 130),
      shortest: length(edit rng, 70, 100),
      repay_within_days: Days(rng.between(1, 2)),
    },
    weekly_rest: RestRule {
      ordinary: length(edit rng, 300, 600),
      shortest: length(edit rng, 200, 300),
      repay_within_days: Days(rng.between(1, 3)),
    },
    longest_split_break: length(edit rng, 20, 60),
    longest_working_day: length(edit rng, 120, 240),
    longest_working_week: length(edit rng, 800, 1600),
    rolling_hours: List.filled_by(rng.below(4), _ => {
      days = rng.between(1, 3)
      RollingLimit { days: Days(days), most: length(edit rng, 450 * days, 650 * days) }
    }),
  }
}

// Half of these are never revised. The others may be revised several times within one week.
pub fn random_agreement(edit rng: Rng) -> Agreement {
  var agreement = Agreement { original: random_limits(edit rng) }, from = 0
  for _ in 0..pick(edit rng, [0, 0, 0, 1, 3, 8]) {
    from += rng.between(1, pick(edit rng, [400, 3000]))
    agreement.revisions.push(Revision { from, limits: random_limits(edit rng) })
  }

  agreement
}

// Most gaps are within a minute of some limit.
fn random_gap(edit rng: Rng, rules: Limits) -> Int {
  (daily, weekly) = (rules.daily_rest, rules.weekly_rest)
  near = rng.between(-1, 1)
  match rng.below(16) {
    0 => pick(edit rng, [0, rules.longest_split_break.minutes + near])
    1 => daily.shortest.minutes + near
    2 => rng.between(daily.shortest.minutes, daily.ordinary.minutes)
    3..=8 => daily.ordinary.minutes + near
    9 | 10 => rng.between(daily.ordinary.minutes, weekly.shortest.minutes)
    11 => weekly.shortest.minutes + near
    12 | 13 => rng.between(weekly.shortest.minutes, weekly.ordinary.minutes)
    14 => weekly.ordinary.minutes + near
    else => weekly.ordinary.minutes + rng.below(300)
  }
}

// An overworked driver loses most days off, so that weekly rests are often late or missed.
pub type Workload = usual | overworked

// The duties sign on from `from` and before `until`.
pub fn random_duties(
  edit rng: Rng,
  agreement: Agreement,
  from: Int,
  until: Int,
  workload: Workload = :usual,
) -> List<Span> {
  var duties = List<Span>(), start = from
  while start < until {
    longest = Int(limits_at(agreement, start).longest_working_day.minutes)
    end = start + if rng.below(20) == 0 { longest + rng.below(2) } else { rng.between(1, 120) }
    duties.push(Span { start, end })
    rules = limits_at(agreement, end)
    var gap = random_gap(edit rng, rules)
    if workload is :overworked and gap >= rules.weekly_rest.shortest.minutes and rng.below(5) > 0 {
      gap = rules.daily_rest.ordinary.minutes + pick(edit rng, [0, 20, 20, 50])
    }

    start = end + gap
  }

  duties
}

// The roster ends during its last duty or the rest after that, or sometimes well after.
pub fn random_roster(edit rng: Rng, workload: Workload = :usual) -> Roster {
  agreement = random_agreement(edit rng)
  until = rng.between(1, 6000)
  duties = random_duties(edit rng, agreement, rng.below(300), until, workload)
  Roster { agreement, duties, end: until + pick(edit rng, [0, 0, 0, 700]) }
}

// The absence starts from `from` on, and may outlast the roster. Duties that sign on during it are
// left out as open, unless they sign on before `actual_end`.
pub fn Roster.add_absence(edit self, edit rng: Rng, from: Int, actual_end: Int) {
  start = from + pick(edit rng, [0, rng.below(max(@end - from, 0) + 100)])
  end = start + rng.between(1, pick(edit rng, [30, 240, 1000]))
  @absences.push(Span { start, end })
  @duties.retain(duty => duty.start < max(start, actual_end) or duty.start >= end)
}

pub fn random_roster_with_absences(edit rng: Rng, workload: Workload) -> Roster {
  var roster = random_roster(edit rng, workload)
  actual_end = rng.below(roster.end)
  for _ in 0..rng.between(1, 5) {
    roster.add_absence(edit rng, rng.below(roster.end), actual_end)
  }

  roster
}

// A third of these sign on near the roster's end, and a third as a duty ends or a rest would.
pub fn random_shift(edit rng: Rng, roster: Roster) -> Span {
  drawn = match rng.below(3) {
    0 => roster.end - rng.between(1, 300)
    1 if rng.choice(roster.duties) is some(duty) => {
      daily = limits_at(roster.agreement, duty.end).daily_rest
      duty.end + pick(edit rng, [0, daily.shortest.minutes - 1, daily.shortest.minutes])
    }
    else => rng.below(roster.end)
  }

  start = drawn.clamp(0, roster.end - 1)
  Span { start, end: start + rng.between(1, pick(edit rng, [20, 120])) }
}
