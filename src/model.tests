// Compares the rules with a slow model on random rosters. The model is written from README.md and
// NOTES.md. It marks off a diary one tick at a time, and calls none of the program's code.
import random
import ./accounts { Account, Horizon }
import ./breaches { Breach, Kind }
import ./cover
import ./debts { Debt }
import ./limits { Agreement, Hours, Limits, RestRule }
import ./rests { Role }
import ./rosters { Roster, Workload, limits_at, pick, random_roster, random_shift }
import ./samples { usual_agreement }
import ./spans { Span }

// `worked[n]` is how many minutes the driver is on duty in the first n ticks. A weekly rest can
// only be missed before `miss_before`.
data Diary { roster: Roster, is_on: List<Bool>, worked: List<Int>, miss_before: Int }

fn diary_of(roster: Roster) -> Diary {
  end = max(roster.end, roster.duties.map(duty => duty.end).max() else 0)
  var is_on = List.filled(end / roster.tick, false), worked: List<Int> = [0]
  for duty in roster.duties {
    for at in duty.start / roster.tick..duty.end / roster.tick { is_on[at] = true }
  }

  for at, is_working in is_on {
    worked.push(worked[at] + if is_working { roster.tick } else { 0 })
  }

  Diary { roster, is_on, worked, miss_before: end }
}

fn Diary.limits(self, minute: Int) -> Limits { limits_at(@roster.agreement, minute) }

fn Diary.minutes_on(self, span: Span) -> Int {
  @worked[(span.end / @roster.tick).clamp(0, @is_on.size)]
    - @worked[(span.start / @roster.tick).clamp(0, @is_on.size)]
}

fn length(span: Span) -> Int { span.end - span.start }

// Returns the free stretch after each spell on duty. The last goes as far as the diary does.
fn Diary.free_stretches(self) -> List<Span> {
  var stretches = List<Span>()
  for at in 1..=@is_on.size {
    if not @is_on[at - 1] or @is_on.get(at) == true { continue }
    until = at + (@is_on[at..].find(true) else (@is_on.size - at))
    stretches.push(Span { start: at * @roster.tick, end: until * @roster.tick })
  }

  stretches
}

// Returns the work from the first sign-on, cut at each free stretch that `ends_run` picks.
fn Diary.runs(self, ends_run: fn(Span) -> Bool) -> List<Span> {
  stretches = @free_stretches()
  var runs = List<Span>(), start = (@is_on.find(true) else 0) * @roster.tick
  for free in stretches {
    if free != stretches.last() and not ends_run(free) { continue }
    runs.push(Span { start, end: free.start })
    start = free.end
  }

  runs
}

fn Diary.is_rest(self, free: Span) -> Bool {
  length(free) > @limits(free.start).longest_split_break.minutes
}

fn Diary.is_long_enough(self, free: Span) -> Bool {
  length(free) >= @limits(free.start).weekly_rest.shortest.minutes
}

fn Diary.shortfall(self, free: Span) -> Int {
  max(@limits(free.start).weekly_rest.ordinary.minutes - length(free), 0)
}

fn Diary.rests(self) -> List<(Span, Role)> {
  stretches = @free_stretches()
  last = stretches.last() else return []
  var roles = Map<Span, Role>(), week_start = (@is_on.find(true) else 0) * @roster.tick
  for free in stretches.filter(free => free == last or @is_rest(free)) { roles[free] = :daily }
  var earlier_due = -1
  while roles.get(last) == :daily {
    due = week_start + @limits(week_start).longest_working_week.minutes
    later = stretches.filter(free => {
      free.start >= week_start and (free == last or @is_long_enough(free))
    })

    nights = stretches.filter(free => {
      week_start <= free.start <= due + 24 * 60
        and length(free) >= @limits(free.start).daily_rest.ordinary.minutes
    })

    is_missed = min(later[0].start, @miss_before) > due + 24 * 60
    if is_missed and last.start > earlier_due and not nights.is_empty() {
      var missed = nights[0]
      for free in nights {
        if @shortfall(free) <= @shortfall(missed) { missed = free }
      }

      roles[missed] = :weekly
      week_start = max(missed.end, due)
      continue
    }

    var best = later[0]
    for free in later {
      if free.start <= due and @shortfall(free) <= @shortfall(best) { best = free }
    }

    may_improve = @shortfall(best) > 0 and (best == last or last.start <= due)
    roles[best] = if may_improve or last.start <= earlier_due { :undecided } else { :weekly }
    earlier_due = max(earlier_due, due)
    week_start = best.end
  }

  roles.map((free, role) => (free, role))
}

fn Diary.debts(self) -> List<Debt> {
  tick = @roster.tick
  var owed = List<Debt>(), is_spare = List.filled(@is_on.size, false)
  for (rest, role) in @rests() {
    rules = @limits(rest.start)
    rule = if role is :daily { rules.daily_rest } else { rules.weekly_rest }
    for at in (rest.start + rule.ordinary.minutes) / tick..rest.end / tick { is_spare[at] = true }
    minutes = rule.ordinary.minutes - length(rest)
    deadline = rest.end + Int(rule.repay_within_days) * 24 * 60
    if minutes > 0 and role is not :undecided { owed.push(Debt { rest, role, minutes, deadline }) }
  }

  for absence in @roster.absences {
    for at in absence.start / tick..min(absence.end / tick, is_spare.size) { is_spare[at] = false }
  }

  owed.sort_by(debt => debt.deadline)
  for must_be_in_time in [true, false] {
    for edit debt in owed {
      var spare_minutes = 0
      for at in debt.rest.end / tick..is_spare.size {
        end = (at + 1) * tick
        if debt.repayment is not none or (must_be_in_time and end > debt.deadline) { break }
        spare_minutes = if is_spare[at] { spare_minutes + tick } else { 0 }
        if spare_minutes < debt.minutes { continue }
        debt.repayment = Span { start: end - debt.minutes, end }
        for used in (end - debt.minutes) / tick..=at { is_spare[used] = false }
      }
    }
  }

  owed
}

fn breach_if_over(kind: Kind, span: Span, minutes: Int, limit: Hours) -> List<Breach> {
  if minutes > limit.minutes { [Breach { kind, span, minutes, limit }] } else { [] }
}

fn Diary.breaches(self) -> List<Breach> {
  var found = List<Breach>(), between_duties = @free_stretches()
  _ = between_duties.pop()
  for span in between_duties.filter(free => @is_rest(free)) {
    limit = @limits(span.start).daily_rest.shortest
    if length(span) < limit.minutes {
      found.push(Breach { kind: :short_rest, span, minutes: length(span), limit })
    }
  }

  for day in @runs(free => @is_rest(free)) {
    found += breach_if_over(:long_day, day, length(day), @limits(day.start).longest_working_day)
  }

  for week in @runs(free => @is_long_enough(free)) {
    limit = @limits(week.start).longest_working_week
    found += breach_if_over(:long_week, week, length(week), limit)
  }

  for duty in @runs(_ => true) {
    for rule in @limits(duty.start).rolling_hours {
      period = Int(rule.days) * 24 * 60
      for start in [duty.end - period, duty.start] {
        span = Span { start, end: start + period }
        found += breach_if_over(:rolling_hours, span, @minutes_on(span), rule.most)
      }
    }
  }

  found.sorted_by(breach => breach.span.start)
}

// Tries every period that overlaps the shift, and not only those that `breaches` measures.
fn Diary.has_overfull_period(self, shift: Span) -> Bool {
  tick = @roster.tick
  for rule in @roster.agreement.original.rolling_hours {
    period = Int(rule.days) * 24 * 60
    for at in (shift.start - period) / tick + 1..shift.end / tick {
      span = Span { start: at * tick, end: at * tick + period }
      if @minutes_on(span) > rule.most.minutes { return true }
    }
  }

  false
}

fn is_limit_broken(before: Diary, after: Diary, shift: Span) -> Bool {
  found = after.breaches()
  involved = found.filter(each => each.span.start <= shift.end and shift.start <= each.span.end)
  if after.roster.agreement.revisions.is_empty() {
    return after.has_overfull_period(shift) or involved.any(each => each.kind is not :rolling_hours)
  }

  not involved.is_empty() or not Set.of(before.breaches()).has_all(Set.of(found))
}

fn repaid_at(debt: Debt) -> Int { debt.repayment?.end else 1_000_000 }

fn is_harmed(debt: Debt, before: [Debt]) -> Bool {
  repaid_at(debt) > debt.deadline and not before.any(was => {
    (was.rest, was.minutes) == (debt.rest, debt.minutes) and repaid_at(debt) <= repaid_at(was)
  })
}

fn model_verdict(roster: Roster, shift: Span) -> Text {
  for minute in shift.start..shift.end {
    if roster.absences.any(absence => absence.start <= minute < absence.end) { return "away" }
  }

  before = diary_of(roster)
  if before.minutes_on(shift) > 0 { return "on duty" }
  after = diary_of(roster.with_shift(shift))
  if is_limit_broken(before, after, shift) { return "limit" }
  owed_before = before.debts()
  if after.debts().any(debt => is_harmed(debt, owed_before)) { return "debt" }
  is_hidden = after.rests().any(((rest, role)) => {
    role is :undecided and owed_before.any(was => was.rest.start <= rest.start < was.rest.end)
  })

  if is_hidden or is_at_risk(roster, shift, owed_before) { "debt" } else { "suggested" }
}

// The driver stays on duty from the roster's end, for longer than these tests' longest week and a
// day.
fn busy_debts(roster: Roster, counts_later_misses: Bool) -> List<Debt> {
  end = roster.end + 1700 * roster.tick + 24 * 60
  busy = diary_of(Roster { ..roster.with_shift(Span { start: roster.end, end }), end })
  if counts_later_misses { return busy.debts() }
  Diary { ..busy, miss_before: roster.duties.map(duty => duty.end).max() else 0 }.debts()
}

fn is_at_risk(roster: Roster, shift: Span, owed: [Debt]) -> Bool {
  [false, true].any(counts_later_misses => {
    without = busy_debts(roster, counts_later_misses)
    busy_debts(roster.with_shift(shift), counts_later_misses).any(debt => {
      is_harmed(debt, without)
        and owed.any(was => was.rest == debt.rest and was.repayment is not none)
    })
  })
}

fn model_effects(roster: Roster, shift: Span) -> cover.Effects {
  before = diary_of(roster).debts()
  changed = diary_of(roster.with_shift(shift)).debts().filter(debt => not before.has(debt))
  had = diary_of(roster).rests().filter(((_, role)) => role is :weekly)
  left = diary_of(roster.with_shift(shift)).rests().count(((_, role)) => role is :weekly)
  cut = had.find_where(((rest, _)) => rest.start <= shift.start < rest.end)
  cover.Effects {
    shortens_weekly_rest: cut is some(week) and left <= week,
    new_debts: changed.filter(debt => before.all(was => was.rest != debt.rest)),
    moved_repayments: changed.filter(debt => before.any(was => was.rest == debt.rest)),
  }
}

fn account_of(roster: Roster, now: Int) -> Account {
  horizon = Horizon { actual_end: now, roster_end: roster.end }
  Account.of(roster.duties, roster.away(), roster.agreement, horizon)
}

fn verdict_of(roster: Roster, shift: Span) -> cover.Verdict {
  schedule = cover.Schedule {
    duties: roster.duties,
    away: roster.away(),
    agreement: roster.agreement,
    horizon: Horizon { actual_end: 0, roster_end: roster.end },
  }

  cover.assess(schedule, shift)
}

// Expects the model's verdict, and returns it.
fn checked_verdict(roster: Roster, shift: Span) -> Text {
  verdict: Text = match verdict_of(roster, shift) {
    :suggested(effects) => {
      expect effects == model_effects(roster, shift)
      "suggested"
    }
    :refused(:away(_)) => "away"
    :refused(:on_duty(_)) => "on duty"
    :refused(:breaks_limit(_)) => "limit"
    :refused(:loses_repayment(_) | :makes_unrepaid_debt(_) | :hides_debt(_)) => "debt"
    :refused(:risks_repayment(_)) => "debt"
  }

  expect verdict == model_verdict(roster, shift)
  verdict
}

// These lie on both sides of each of the usual limits, and the common ones are repeated.
const gap_hours: [Int] = [2, 4, 5, 9, 9, 10, 11, 11, 11, 12, 13, 16, 23, 24, 33, 44, 45, 47, 62]
const duty_hours: [Int] = [3, 5, 8, 8, 10, 13, 15]

fn in_minutes(start: Int, end: Int) -> Span { Span { start: start * 60, end: end * 60 } }

fn hourly_duties(edit rng: random.Rng, from: Int, until: Int) -> List<Span> {
  var duties = List<Span>(), hour = from
  while hour < until {
    end = hour + pick(edit rng, duty_hours)
    duties.push(in_minutes(hour, end))
    hour = end + pick(edit rng, gap_hours)
  }

  duties
}

// A life-size roster of 45 days, in whole hours.
fn usual_roster(duties: List<Span>) -> Roster {
  Roster { agreement: usual_agreement(), duties, end: 45 * 24 * 60, tick: 60 }
}

test "debts and their repayments match the model's" (seed: u64) {
  var rng = random.new(seed)
  roster = usual_roster(hourly_duties(edit rng, 0, 40 * 24))
  expect account_of(roster, 0).debts == diary_of(roster).debts()
}

test "verdicts on open shifts match the model's, and every kind comes up" {
  set_time_limit(120s)
  var rng = random.new(1), seen = Map<Text, Int>()
  for _ in 0..3000 {
    roster = usual_roster(hourly_duties(edit rng, 0, 35 * 24))
    start = rng.below(35 * 24)
    seen.increment(checked_verdict(roster, in_minutes(start, start + pick(edit rng, duty_hours))))
  }

  expect seen.size == 4 and seen.values().all(count => count >= 30)
}

test "under any limits, rests, debts and breaches match the model's, and every kind comes up" {
  set_time_limit(120s)
  var rng = random.new(2), seen = Map<Text, Int>()
  for count in 0..3000 {
    roster = random_roster(edit rng, if count < 1500 { :usual } else { :overworked })
    (account, diary) = (account_of(roster, 0), diary_of(roster))
    expect account.rests.map(rest => (rest.span, rest.role)) == diary.rests()
    expect account.debts == diary.debts()
    expect account.breaches == diary.breaches()
    for breach in account.breaches { seen.increment(breach.kind.name) }
    for rest in account.rests {
      seen.increment("{rest.role.name} {rest == account.rests.last()}")
      if rest.role is :weekly and not diary.is_long_enough(rest.span) { seen.increment("missed") }
    }
  }

  // Those are four kinds of breach, three roles for a rest that has ended, two for the last, and a
  // miss.
  expect seen.size == 10 and seen.values().all(count => count >= 100)
}

test "under any limits, and at the roster's end, verdicts match the model's" {
  set_time_limit(120s)
  var rng = random.new(3), seen = Map<(Text, Bool), Int>()
  workload = each(Workload.all)
  for _ in 0..4000 {
    roster = random_roster(edit rng, workload)
    shift = random_shift(edit rng, roster)
    seen.increment((checked_verdict(roster, shift), shift.end + 100 > roster.end))
  }

  expect seen.size == 8 and seen.values().all(count => count >= 20)
}

test "with absences, debts and their repayments match the model's" {
  set_time_limit(120s)
  var rng = random.new(9), changed_count = 0
  workload = each(Workload.all)
  for _ in 0..2000 {
    roster = rosters.random_roster_with_absences(edit rng, workload)
    owed = account_of(roster, 0).debts
    expect owed == diary_of(roster).debts()
    if owed != account_of(Roster { ..roster, absences: [] }, 0).debts { changed_count += 1 }
  }

  expect changed_count >= 200
}

test "with absences, verdicts match the model's, and every kind comes up" {
  set_time_limit(120s)
  var rng = random.new(10), seen = Map<Text, Int>()
  workload = each(Workload.all)
  for _ in 0..3000 {
    roster = rosters.random_roster_with_absences(edit rng, workload)
    seen.increment(checked_verdict(roster, random_shift(edit rng, roster)))
  }

  expect seen.size == 5 and seen.values().all(count => count >= 30)
}

// This doesn't ask which rest is the weekly one. New limits could move the week, so there are none.
test "a week that's worked through, and a day more, is owed for if it had a full night's rest" {
  var rng = random.new(7), missed_count = 0
  for _ in 0..5000 {
    var roster = random_roster(edit rng, :overworked)
    roster.agreement.revisions.clear()
    (rules, account) = (roster.agreement.original, account_of(roster, 0))
    for run in diary_of(roster).runs(free => length(free) >= rules.weekly_rest.shortest.minutes) {
      cutoff = run.start + rules.longest_working_week.minutes + 24 * 60
      nights = account.rests.map(rest => rest.span).filter(rest => run.start < rest.start <= cutoff)
      longest = nights.map(length).max() else 0
      if run.end <= cutoff or longest < rules.daily_rest.ordinary.minutes { continue }
      owed = account.debts.filter(debt => debt.role is :weekly and nights.has(debt.rest))
      expect owed.first()?.minutes == rules.weekly_rest.ordinary.minutes - longest
      expect not account.debts.any(debt => {
        debt.repayment is some(block) and block.overlaps(owed[0].rest)
      })

      missed_count += 1
    }
  }

  expect missed_count >= 500
}

// Adds short duties with short rests between them, until every week that was open is over.
fn worked_on(roster: Roster) -> Roster {
  end = roster.end + 3500
  more =
    List.filled_by(35, at => Span { start: roster.end + at * 100, end: roster.end + at * 100 + 90 })

  Roster { ..roster, duties: roster.duties + more, end }
}

// The shift trims the latest weekly rest that has ended.
fn trimming_shift(edit rng: random.Rng, account: Account) -> Span? {
  rest = try account.rests.last_where(rest => {
    rest.role is :weekly and rest.span.end < account.horizon.roster_end
  })

  Span { start: rest.span.start, end: rest.span.start + rng.between(1, 60) }
}

test "a suggested shift costs no debt its planned repayment, even if no more rest is rostered" {
  set_time_limit(120s)
  var rng = random.new(6), debt_count = 0, risk_count = 0
  for _ in 0..150000 {
    roster = random_roster(edit rng)
    account = account_of(roster, 0)
    shift = trimming_shift(edit rng, account) else continue
    verdict = verdict_of(roster, shift)
    if verdict is :refused(:risks_repayment(_)) {
      expect model_verdict(roster, shift) == "debt"
      risk_count += 1
    }

    if verdict is :refused(_) { continue }
    without = account_of(worked_on(roster), 0).debts
    with_it = account_of(worked_on(roster).with_shift(shift), 0).debts
    for was in account.debts.filter(debt => debt.repayment is not none and without.has(debt)) {
      debt = with_it.first_where(each => each.rest == was.rest) else continue
      expect repaid_at(debt) <= max(debt.deadline, repaid_at(was))
      debt_count += 1
    }
  }

  expect debt_count >= 10000 and risk_count >= 10
}

test "a settled debt stays settled by the same block, whatever is worked next" (seed: u64) {
  var rng = random.new(seed)
  planned = hourly_duties(edit rng, 0, 40 * 24)
  for day in 1..35 {
    now = day * 24
    worked = planned.filter(duty => duty.start < now * 60)
      + hourly_duties(edit rng, now + pick(edit rng, [0, 0, 3, 20, 80]), 40 * 24)
    early = account_of(usual_roster(planned), now * 60)
    late = account_of(usual_roster(worked), (now + 24 * (1 + rng.below(5))) * 60)
    for debt in early.debts.filter(debt => early.status(debt) is :settled) {
      expect late.debts.has(debt) and late.status(debt) == :settled
    }
  }
}

// Loads actual times up to `now` that may differ from the plan, and a new roster that may be
// longer. New limits sometimes start on the first day that had no actual times.
fn carried_on(
  edit rng: random.Rng,
  roster: Roster,
  was: Int,
  now: Int,
  workload: Workload,
) -> Roster {
  var agreement = roster.agreement
  if rng.below(8) == 0 { agreement.revise(was, rosters.random_limits(edit rng)) }
  end = max(roster.end, now + pick(edit rng, [0, 0, 200, 1500]))
  changed_from = pick(edit rng, [was, now, roster.end, roster.end])
  kept = roster.duties.filter(duty => duty.start < changed_from)
  resumes = changed_from + match workload {
    :usual => pick(edit rng, [0, 0, 100, 300, 700])
    :overworked => 0
  }

  added = rosters.random_duties(edit rng, agreement, resumes, end, workload)
  Roster { ..roster, agreement, duties: kept + added, end }
}

// The driver goes away or is back, as `away` and `back` allow without --replace.
fn change_absences(edit rng: random.Rng, edit roster: Roster, now: Int) {
  match rng.below(4) {
    0 => roster.add_absence(edit rng, now, now)
    1 => {
      var away = roster.away()
      away.end_at(now + pick(edit rng, [0, 0, 50]))
      roster.absences = away.spans
    }
    else => {}
  }
}

test "a settled debt stays settled while days are loaded, the roster grows and limits change" {
  set_time_limit(120s)
  var rng = random.new(4), settled_count = 0
  (workload, has_absences) = (each(Workload.all), each(false, true))
  for _ in 0..3000 {
    var roster = Roster { agreement: rosters.random_agreement(edit rng), duties: [], end: 0 }
    var now = 0, settled = List<Debt>()
    while now < 6000 {
      if has_absences { change_absences(edit rng, edit roster, now) }
      was = now
      now += rng.between(1, 300)
      roster = carried_on(edit rng, roster, was, now, workload)
      account = account_of(roster, now)
      for debt in settled {
        expect account.debts.has(debt) and account.status(debt) == :settled
      }

      settled = account.debts.filter(debt => account.status(debt) is :settled)
    }

    settled_count += settled.size
  }

  expect settled_count >= 1000
}

// Keeps what was worked, and draws the rest afresh. It may be empty, or end sooner than it did.
fn replanned(edit rng: random.Rng, roster: Roster, now: Int, workload: Workload) -> Roster {
  end = now + pick(edit rng, [0, 100, 700, 3500])
  resumes = now + pick(edit rng, [0, 0, 100, 300, 3500])
  planned = rosters.random_duties(edit rng, roster.agreement, resumes, end, workload)
  Roster { ..roster, duties: roster.duties.filter(duty => duty.start < now) + planned, end }
}

// It's only `taken` if the new plan frees a break that the driver has already had.
test "no change to the roster makes an overdue debt disappear" {
  set_time_limit(120s)
  var rng = random.new(8), weekly_count = 0
  (workload, has_absences) = (each(Workload.all), each(false, true))
  for _ in 0..30000 {
    var roster = random_roster(edit rng, workload)
    if rng.below(2) == 0 { cut_working_week(edit rng, edit roster) }
    now = max(roster.end - rng.below(1500), 0)
    if has_absences { roster.add_absence(edit rng, rng.below(roster.end), now) }
    before = account_of(roster, now)
    roster = replanned(edit rng, roster, now, workload)
    if has_absences { change_absences(edit rng, edit roster, now) }
    after = account_of(roster, now)
    for was in before.debts.filter(debt => before.status(debt) is :overdue) {
      expect after.open_debts().any(debt => {
        Debt { ..debt, repayment: was.repayment } == was and after.status(debt) is :overdue | :taken
      })

      if was.role is :weekly { weekly_count += 1 }
    }
  }

  expect weekly_count >= 1000
}

// A long week then outlasts the next one. Weekly debts are soon due, to catch both still open.
fn cut_working_week(edit rng: random.Rng, edit roster: Roster) {
  original = roster.agreement.original
  short = Limits {
    ..original,
    weekly_rest: RestRule { ..original.weekly_rest, repay_within_days: 1 },
  }

  roster.agreement = Agreement {
    original: Limits { ..short, longest_working_week: Hours { minutes: 5000 } },
  }

  roster.agreement.revise(rng.below(600), short)
}

test "a longer roster takes no debt away" {
  set_time_limit(120s)
  var rng = random.new(5)
  workload = each(Workload.all)
  for _ in 0..20000 {
    var long = random_roster(edit rng, workload)
    if rng.below(2) == 0 {
      // A week under the old limit can then outlast the next one.
      from = rng.below(long.end)
      longest_working_week = Hours { minutes: u32(rng.between(200, 800)) }
      long.agreement.revise(from, Limits {
        ..limits_at(long.agreement, from),
        longest_working_week,
      })
    }

    end = rng.between(1, long.end)
    short = Roster { ..long, duties: long.duties.filter(duty => duty.start < end), end }
    owed = account_of(long, 0).debts.map(debt => Debt { ..debt, repayment: none })
    for debt in account_of(short, 0).debts { expect owed.has(Debt { ..debt, repayment: none }) }
  }
}
