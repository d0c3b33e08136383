# Notes

## Open questions
None.

## Rules that must always hold
1. Every shortened rest is remembered as a debt of exactly the missing time.
2. A debt is repaid only by one unbroken block of later time off, as long as the debt.
3. No minute of rest both meets an ordinary requirement and repays a debt, or repays two debts.
4. A driver is never suggested for a shift that would break a limit.
5. A driver is never suggested for a shift that would remove the only planned repayment of a debt.
6. An overdue debt stays visible until it's settled, and a plan settles nothing.
7. A day that nobody has loaded, or that was dropped from the roster, never counts as rest.
8. A weekly rest that was missed is owed, and none of its minutes repays anything.
9. No change to the roster makes an OVERDUE debt disappear.
10. A driver is never suggested for, or assigned, a shift that overlaps a day away.
11. No minute of a day away repays a debt.
12. An open duty stays listed until it's assigned, its driver is back, or a load removes it.
13. Forgetting a driver changes no other driver's duties, absences, debts or hours.
14. A refused `forget` changes nothing.
15. Without `--replace`, no load of actual times turns a rostered day into a day off for everyone.
16. Names that differ only in case, Turkish or not, are one driver.
17. A breach that was already worked never hides a rostered one.

## Other rules
- A driver's first sign-on counts as the end of a weekly rest, with nothing owed. To bring in older
  debts and hours, load the earlier days.
- At least one day of actual times has to be loaded before a roster or a report.
- Reports take the end of the last day with actual times as the present. The clock is used only to
  refuse actual times that are in the future.
- A duty belongs to the day on which it signs on. All of it counts toward rolling hours. Days before
  the first that was loaded add no hours, and nothing warns of that.
- All time off duty is rest, and only rest settles a debt. Leave or sickness that nobody has recorded
  with `away` repays debts like any other rest, and that driver can still be suggested.
- Time away counts toward an ordinary daily or weekly rest. A repayment has to fit whole into spare
  time before or after the absence. No deadline moves.
- An absence is recorded even if it costs a planned repayment. Only with `--replace` can it reopen a
  settled debt.
- A rostered duty is open if it signs on during its driver's absence, whichever was entered first.
  It then counts for nothing, even where it runs past the absence. One that signs on the night before
  stays the driver's, and a worked duty always counts.
- Loads replace and drop open duties like any others. `actuals` doesn't name a driver as missing from
  the file for open duties alone.
- No load changes an absence, so a driver who has one stays in the ledger, even with no duties. One
  who's left with neither goes at the next load.
- `forget` is refused for a debt that's OVERDUE, or that's repaid late and is still only `taken`. It
  gives the one with the earliest deadline. A duty on the roster is given before any debt. So it never
  writes off an overdue debt. Other debts go with the driver, and nothing warns of that.
- After `back`, the duties that are still open on those days are the driver's again, even if they
  break a limit.
- `assign` takes an open duty off its driver only if the times are exactly the same, and takes only
  the first by name if several are.
- Being away is given before any other reason to refuse a driver, with the whole absence.
- Duties that break a limit are loaded all the same. A daily rest below the shortest is a breach,
  and is owed in full too. A night that's no longer than a split break isn't a rest, so it makes no
  debt, and shows only as a working day that's too long.
- A deadline is so many times 24 hours after the short rest ends, and a repayment has to end by it.
  Any rest may repay. A weekly rest includes that night's daily rest.
- The earliest deadline chooses its break first, even if another matching would repay more: with
  1:00 and then 2:00 owed, nights of 13:00 and 12:00 leave the 2:00 overdue. A break at the roster's
  end that turns out longer may go to a larger debt, in place of the one that was planned there.
- One driver's duties can't overlap within a file. Across files they're joined, as when a night
  overran into the next rostered duty.
- If actual times would both empty a rostered day and change a worked duty, the refusal gives the day.
- A roster's rows for days that have actual times are left out.
- A roster's end moves back only with `--last`, and never into the days that have actual times.
- A rest is `undecided` while the roster is too short to tell whether it's the weekly one, or where
  its week begins. It makes no debt yet, and repays only with time beyond a full weekly rest.
- Rests stay daily until the roster shows a miss, and where that week begins. A duty that runs past
  the roster's end can show one.
- A repayment stays `taken` while its rest, or an earlier one, could still become a weekly rest. A
  week's longest full night can, until a later rest is as long or the week has had a long-enough one.
  The night that a miss has chosen isn't final until its week closes.
- A repayment in the break that's still under way stays `taken` while another debt is unrepaid. That
  can last for the whole of an absence.
- If the ordinary weekly rest is revised between a week's start and 24:00 after its limit, the longest
  of those lengths sets its close.
- Adding days to the roster takes no debt away.
- A change of plan may turn an OVERDUE debt into a `taken` one, by freeing a break that the driver has
  already had, as when a rostered weekend means that a day off wasn't the weekly rest. `debts` lists it
  until it's settled, but `due` doesn't while it's `taken`.
- An open shift has to sign on within the rostered days, but may run past them. `cover` and `assign`
  warn if the rest after it does.
- A shift may fall in a weekly rest and leave that week's rest `undecided`. `cover` and `assign` note
  that last, and it counts as one debt affected.
- A driver is refused a shift that would make a debt that the roster doesn't repay in time, even if
  its deadline is beyond the roster's end.
- A driver is also refused a shift that would put off a repayment that's already late.
- A driver is refused a shift that would turn a rest that has a debt, or what's left of it, into an
  `undecided` one. A longer roster lets it be judged.
- A driver is refused a shift that would cost a debt its planned repayment if no more time off
  followed the roster's end, since an `undecided` rest would then make a debt of its own. That's
  tried both with and without the weekly rest that would then be missed.
- So a miss that's only possible can refuse a shift, such as one that fills the only day off so far,
  if the miss would take the night that repays a debt. A longer roster lets it be judged.
- `cover` orders drivers by least new debt, then fewest debts affected, then fewest hours in the
  seven days that end with the shift. Those with no rostered duties, or only open ones, are flagged,
  and come last.
- A breach is `rostered` if its figures depend on a planned duty, and otherwise `worked`. So a working
  day or week that's already too long, and that the roster makes longer, is listed only as `rostered`.
- Of the overlapping periods that break one rolling limit, `breaches` shows the worst `worked` one and
  the worst `rostered` one, or the earliest in a tie. Limits over the same number of days count as one
  for this, even if one has replaced the other.
- A rest, a working day or a working week is judged by the limits in force when it began. A rolling
  period is judged by those of the duty that starts or ends it.
- The daily and weekly rests that `due` asks for are each the debt plus the longest such ordinary rest
  among the limits that are in force at the driver's last worked sign-off, or that start after it and
  before the deadline. Once the deadline has passed, all later limits count. For a driver who has
  worked no duty, the end of the actual times stands in for that sign-off.
- New limits replace any that were to start on or after their day. Backdating them needs `--replace`.
- Names that differ only in invisible characters, or in the kind and number of spaces between and
  around their words, are one driver too.
- A ledger that holds two spellings of one name opens with one driver, under the spelling that was
  loaded first. He has every duty and absence of both, even a duty that both had.
- Lengths are real time across clock changes. A time that the clocks skip is refused, and one that
  they show twice needs its offset, as in `01:30+01:00`. If they go back over midnight, a duty in the
  repeated time has to be loaded together with the next day. An absence of just a day that they skip
  altogether is refused.
