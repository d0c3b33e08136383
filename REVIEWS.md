# Reviews

## 2027-01-08, at 38a9ee0

Two bugs. Examples use example/limits.json and Europe/London, and short dates are in June 2026.

### What was tried
- 800 random runs of 110 commands each through the built program, across both clock changes. Nothing
  panicked, no settled debt reopened, and no OVERDUE one vanished. No `assign` made a breach, and
  `open` agreed with `cover`. `forget` changed nobody else's rows, and a refusal left the file as it was.
- CSV with odd separators, quotes, columns, line ends and names, the same rows twice, and a pipe.
- A ledger cut short at every byte, with bits flipped, reached through a link, and changed by 40
  commands at once. Dates from 0000 to 9999. Up to 2,000 drivers with five years of duties.
- The gaps that README.md and NOTES.md name. Those that could hurt are listed after the bugs.

### Bugs
1. **A Turkish name in capitals is a second driver, who can be booked twice.**
   - Input: actual times `Yılmaz,2026-06-01,08:00,16:00`. Then a roster for 06-02 to 06-07 with
     `YILMAZ,2026-06-02,08:00,16:00`. Then `assign Yılmaz 2026-06-02 09:00 15:00`.
   - Right answer: refused, as on duty 08:00 to 16:00. NOTES.md says that names which differ only in
     case are one driver, as `Strauß` and `STRAUSS` are.
   - What it did: `cover` suggested him, `assign` added the shift, and `breaches` said "No limit is
     broken." The only hint was `New drivers: YILMAZ` on the roster's receipt. `Çelik` and `ÇELİK`
     are two drivers too.
2. **`open` takes minutes on a ledger of the size that README.md quotes for the other reports.**
   - Input: drivers D1 to D2000, each working 06:00 to 10:00 and 14:00 to 18:00 on five days in seven,
     with days off staggered by number. Actual times for 2022 to 2026, and a roster to 2027-01-28.
     D1 to D50 are away 2027-01-04 to 2027-01-17, which opens 1,000 duties. Then `open`.
   - Right answer: the list in seconds, since it has to be run again after every `assign`. With only
     the last eight weeks of actual times, the very same list took 9 s. `cover` takes 2 s on the full
     ledger, and the 1,000 duties have only 28 different times.
   - What it did: took 190 s on four cores, which was 12 minutes of processor time. With less regular
     times and 360 open, 2,000 drivers took 85 s, and 500 took 21 s. The ticket for `open` set a time
     only for 200 drivers and one year.

### For the owner to decide
Each of these was seen. Most are deliberate, but could hurt someone.

- **Should `forget` warn of the debts that go with a driver?** It drops one that `due` lists for
  tomorrow, and says only "Forgot Ann and 2 worked duties." If weekly debts are due within 2 days, it
  also drops one whose deadline has passed, while its week is still open. Neither can be got back
  but by loading the old files.
- **May `forget` write off an OVERDUE debt?** It refuses, though its ticket doesn't list that refusal.
  `back` and one more loaded day then mark the debt as settled, by time after the driver had left.
- **Should `back` say what it brings back or removes?** Ann's duty of 06-03 15:00 to 23:00 was open,
  and she was assigned 06-04 04:00 to 10:00. `back Ann 2026-06-03` left her a rest of 5:00, with no
  warning. And with sick days 06-02 to 06-05 and leave 06-06 to 06-20, `back Ann 2026-06-04` silently
  removed the leave too, since the two had become one absence.
- **Should a load name each rostered day that a driver lacks?** Actual times for 06-02 to 06-04 that
  lacked Ann's last row gave no warning, since she had other rows. That day then repaid her debt.
- **Should a cell be allowed to span lines?** A ditto mark (`"`) in a notes column, on two rows
  running, is read as one quoted cell. The second row's duty is lost, and only the count shows it.
- **Should the worst cases be owed nothing?** A night of 4:01 is owed 6:59, but one of 4:00 nothing.
  Thirteen days running with nights of 11:00 are owed 34:00 for the weekly rest, but with nights of
  10:59 only a minute a night.
- **Should `cover` warn while there's less history than a rolling period?** With one day loaded, it
  takes the days before as free of work, and says nothing.
- **Should `hours` count all of last night's duty?** After 22:00 to 06:00 on the last loaded day it
  shows 2:00. NOTES.md says that a duty belongs to its sign-on day, and that all of it counts.
- **Should `limits` say when it cancels later ones?** New limits silently removed those that had been
  entered for 09-01.
- **Should the ledger have a checksum?** Every file that was cut short was refused. But of 2,208 with
  one bit flipped, 472 opened with no warning and changed what `debts --all` printed.
