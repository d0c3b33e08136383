# Notes

## Open questions
None.

## Rules that must always hold
1. Every shortened rest, and every weekly rest that was missed, is remembered as a debt of exactly the
   missing time.
2. A debt is repaid only by one unbroken block of later time off, as long as the debt.
3. No minute repays a debt if it also meets an ordinary requirement, stands in for a missed weekly
   rest, repays another debt or is on a day away.
4. A driver is never suggested for, or assigned, a shift that would break a limit, remove the only
   planned repayment of a debt or overlap a day away.
5. An overdue debt stays visible until it's settled. No change to the roster settles a debt, or makes
   an OVERDUE one disappear.
6. A day that nobody has loaded, or that was dropped from the roster, never counts as rest.
7. Without `--replace`, no load of actual times turns a rostered day into a day off for everyone.
8. An open duty stays listed until it's assigned, its driver is back, or a load removes it.
9. `forget` changes no other driver's duties, absences, debts or hours, and nothing if it's refused.
10. Names that differ only in case, Turkish or not, are one driver.
11. A breach that was already worked never hides a rostered one.

## Other rules

### Loads, limits and time
- At least one day of actual times has to be loaded before a roster or a report.
- Reports take the end of the last day with actual times as the present. The clock is used only to
  refuse actual times that are in the future.
- A duty belongs to the day on which it signs on, and all of it counts against the rolling limits.
- One driver's duties can't overlap within a file.
- Duties that break a limit are loaded all the same, and `back` returns open ones even if they do.
- If actual times would both empty a rostered day and change a worked duty, the refusal gives the day.
- A roster's rows for days that have actual times are left out, and `--last` never drops those days.
- Loads replace and drop open duties like any others. `actuals` doesn't name a driver as missing from
  the file for open duties alone.
- A driver who's left with no duty and no absence goes at the next load.
- New limits replace any that were to start on or after their day. Backdating them needs `--replace`.
- A rest, a working day or a working week is judged by the limits in force when it began. A rolling
  period is judged by those of the duty that starts or ends it.
- Lengths are real time across clock changes. A time that the clocks skip is refused, and one that
  they show twice needs its offset, as in `01:30+01:00`. If they go back over midnight, a duty in the
  repeated time has to be loaded together with the next day. An absence of just a day that they skip
  altogether is refused.

### Names
- Names that differ only in invisible characters, or in the kind and number of spaces between and
  around their words, are one driver.
- A ledger that holds two spellings of one name opens with one driver, under the spelling that was
  loaded first. He has every duty and absence of both, even a duty that both had.

### Rests and debts
- A driver's first sign-on counts as the end of a weekly rest, with nothing owed. To bring in older
  debts, load the earlier days.
- Only rest settles a debt. Leave or sickness that nobody has recorded with `away` repays debts like
  any other rest, and that driver can still be suggested.
- A daily rest below the shortest is a breach, and is owed in full too. A night that's no longer than
  a split break makes no debt, and shows only as a working day that's too long.
- A deadline is so many times 24 hours after the short rest ends, and a repayment has to end by it.
  Any rest may repay. A weekly rest includes that night's daily rest.
- Debts aren't matched to breaks so as to repay the most: with 1:00 and then 2:00 owed, nights of 13:00
  and 12:00 leave the 2:00 overdue. A break at the roster's end that turns out longer may go to a
  larger debt, in place of the one that was planned there.
- A rest is `undecided` while the roster is too short to tell whether it's the weekly one, or where
  its week begins. It makes no debt yet, and repays only with time beyond a full weekly rest.
- Rests stay daily until the roster shows a miss, and where that week begins. A duty that runs past
  the roster's end can show one.
- A repayment stays `taken` while its rest, or an earlier one, could still become a weekly rest. A
  week's longest full night can, until a later rest is as long or the week has had a long-enough one.
  The night that a miss has chosen isn't final until its week closes. A repayment in the break that's
  still under way also stays `taken` while another debt is unrepaid, even for a whole absence.
- If the ordinary weekly rest is revised between a week's start and 24:00 after its limit, the longest
  of those lengths sets its close.
- A change of plan may turn an OVERDUE debt into a `taken` one, by freeing a break that the driver has
  already had, as when a rostered weekend means that a day off wasn't the weekly rest. `due` doesn't
  list it while it's `taken`.

### Absences and drivers who have left
- An absence moves no deadline, and is recorded even if it costs a planned repayment. Only with
  `--replace` can it reopen a settled debt.
- A duty is open whether it or the absence was entered first, and counts for nothing even where it runs
  past the absence. One that signs on the night before stays the driver's, and a worked duty always counts.
- A refused `forget` gives the earliest duty on the roster, or else the debt with the earliest deadline.
  One that succeeds doesn't warn of the debts that go with the driver.

### Covering a shift
- An open shift has to sign on within the rostered days, but may run past them. `cover` and `assign`
  warn if the rest after it does.
- Being away is given before any other reason to refuse a driver.
- A shift may fall in a weekly rest and leave that week's rest `undecided`. `cover` and `assign` note
  that last, and it counts as one debt affected.
- A short roster can refuse a shift that a longer one would allow. That happens if the shift would:
  - make a debt that the roster doesn't repay, even one whose deadline is beyond the roster's end;
  - turn a rest that has a debt, or what's left of it, into an `undecided` one;
  - cost a debt its planned repayment if no more time off followed the roster's end. That's tried both
    with and without the weekly rest that would then be missed, so a miss that's only possible can
    refuse a shift that fills the only day off so far.
- `cover` orders drivers by least new debt, then fewest debts affected, then fewest hours in the
  seven days that end with the shift. Those with no rostered duties, or only open ones, are flagged,
  and come last.

### Reports
- A breach is `rostered` if its figures depend on a planned duty, and otherwise `worked`. So a working
  day or week that's already too long, and that the roster makes longer, is listed only as `rostered`.
- Of the overlapping periods that break one rolling limit, `breaches` shows the worst `worked` one and
  the worst `rostered` one, or the earliest in a tie. Limits over the same number of days count as one
  for this, even if one has replaced the other.
- `due` sizes its rests by the limits from the driver's last worked sign-off, as README.md says. For a
  driver who has worked no duty, the end of the actual times stands in for that sign-off.
