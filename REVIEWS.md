# Reviews

## 2027-01-08, at 38a9ee0

Two bugs. Examples use example/limits.json and Europe/London, and short dates are in June 2026.

### What was tried
- 800 random runs of 110 commands each through the built program, across both clock changes. Nothing
  panicked, no settled debt reopened, and no OVERDUE one vanished. No `assign` made a breach, and
  `open` agreed with `cover`. `forget` changed nobody else's rows, and a refusal left the file as it was.
- CSV with odd separators, quotes, columns, line ends and names, the same rows twice, and a pipe.
- A ledger cut short at every byte, with bits flipped, reached through a link, and changed by 40
  commands at once. Dates from 0000 to 9999. Up to 2,000 drivers with five years of duties.
- The gaps that README.md and NOTES.md name. Those that could hurt are listed after the bugs.

### Bugs
1. **A Turkish name in capitals is a second driver, who can be booked twice.**
   - Input: actual times `Yılmaz,2026-06-01,08:00,16:00`. Then a roster for 06-02 to 06-07 with
     `YILMAZ,2026-06-02,08:00,16:00`. Then `assign Yılmaz 2026-06-02 09:00 15:00`.
   - Right answer: refused, as on duty 08:00 to 16:00. NOTES.md says that names which differ only in
     case are one driver, as `Strauß` and `STRAUSS` are.
   - What it did: `cover` suggested him, `assign` added the shift, and `breaches` said "No limit is
     broken." The only hint was `New drivers: YILMAZ` on the roster's receipt. `Çelik` and `ÇELİK`
     are two drivers too.
2. **`open` takes minutes on a ledger of the size that README.md quotes for the other reports.**
   - Input: drivers D1 to D2000, each working 06:00 to 10:00 and 14:00 to 18:00 on five days in seven,
     with days off staggered by number. Actual times for 2022 to 2026, and a roster to 2027-01-28.
     D1 to D50 are away 2027-01-04 to 2027-01-17, which opens 1,000 duties. Then `open`.
   - Right answer: the list in seconds, since it has to be run again after every `assign`. With only
     the last eight weeks of actual times, the very same list took 9 s. `cover` takes 2 s on the full
     ledger, and the 1,000 duties have only 28 different times.
   - What it did: took 190 s on four cores, which was 12 minutes of processor time. With less regular
     times and 360 open, 2,000 drivers took 85 s, and 500 took 21 s. The ticket for `open` set a time
     only for 200 drivers and one year.

### For the owner to decide
Each of these was seen. Most are deliberate, but could hurt someone.

- **Should `forget` warn of the debts that go with a driver?** It drops one that `due` lists for
  tomorrow, and says only "Forgot Ann and 2 worked duties." If weekly debts are due within 2 days, it
  also drops one whose deadline has passed, while its week is still open. Neither can be got back
  but by loading the old files.
- **May `forget` write off an OVERDUE debt?** It refuses, though its ticket doesn't list that refusal.
  `back` and one more loaded day then mark the debt as settled, by time after the driver had left.
- **Should `back` say what it brings back or removes?** Ann's duty of 06-03 15:00 to 23:00 was open,
  and she was assigned 06-04 04:00 to 10:00. `back Ann 2026-06-03` left her a rest of 5:00, with no
  warning. And with sick days 06-02 to 06-05 and leave 06-06 to 06-20, `back Ann 2026-06-04` silently
  removed the leave too, since the two had become one absence.
- **Should a load name each rostered day that a driver lacks?** Actual times for 06-02 to 06-04 that
  lacked Ann's last row gave no warning, since she had other rows. That day then repaid her debt.
- **Should a cell be allowed to span lines?** A ditto mark (`"`) in a notes column, on two rows
  running, is read as one quoted cell. The second row's duty is lost, and only the count shows it.
- **Should the worst cases be owed nothing?** A night of 4:01 is owed 6:59, but one of 4:00 nothing.
  Thirteen days running with nights of 11:00 are owed 34:00 for the weekly rest, but with nights of
  10:59 only a minute a night.
- **Should `cover` warn while there's less history than a rolling period?** With one day loaded, it
  takes the days before as free of work, and says nothing.
- **Should `hours` count all of last night's duty?** After 22:00 to 06:00 on the last loaded day it
  shows 2:00. NOTES.md says that a duty belongs to its sign-on day, and that all of it counts.
- **Should `limits` say when it cancels later ones?** New limits silently removed those that had been
  entered for 09-01.
- **Should the ledger have a checksum?** Every file that was cut short was refused. But of 2,208 with
  one bit flipped, 472 opened with no warning and changed what `debts --all` printed.

## 2027-01-08, a second review, at aad36c1

One more bug, a small one. The code is the same as above, so those two bugs still stand. Examples use
the same limits, zone and month.

### What was tried
- 1,200 random runs through the built program, with random and revised limits, in eight zones, some of
  whose clocks change at midnight or by half an hour. `hours`, `absences`, the duties in `open`, and the
  rests, days and weeks in `breaches` matched a separate count. `due` agreed with `debts`. Nothing
  panicked, no settled debt changed, and no OVERDUE one vanished. 93 runs ended early at a refused load.
  Those looked into were in Havana, where the checker's zone data (2025b) differs from the program's (2026f).
- Following `due`'s advice, breaches that overlap, files that overlap, and a wrong `--to` or a missing
  driver in a load.
- Ledgers saved by the program at 1cb4561. Their reports were the same, and two spellings became one driver.
- Repeated columns and limits, rows with extra cells, a ledger that can't be written, its permissions,
  and output to a full disk.
- Times with long rolling periods, and with several debts a week.

### Bug
1. **`due` asks for a rest that's too short to repay the debt, if new limits are about to start.**
   - Input: actual times `Ann,2026-06-01,14:00,22:00` and `Ann,2026-06-02,08:00,16:00`, so she's owed
     1:00 by 06-09. Then `limits new.json --from 2026-06-04`, where the ordinary daily rest is 12:00.
     Then roster her for 06-03 03:00 to 06:00, and 06-03 17:00 to 01:00. Then `due`.
   - Right answer: a daily rest of 13:00, or both figures with the day on which they change. A rest is
     judged by the limits in force when it begins, and her next free one begins on 06-04.
   - What it did: said "1:00 back, in a daily rest of 12:00". With her next duty at 06-04 13:00 she has
     just that, but it repays nothing, and `due` asks for 12:00 again. At 14:00 it's repaid. The weekly
     figure is wrong in the same way: with 48:00 from 06-04, it still asks for 46:00.

### For the owner to decide
Each of these was seen.

- **Should a worked breach hide a rostered one, which could still be prevented?** Ann worked 07:00 to
  18:00 on 06-01 to 06-06, had 06-07 off, and is rostered 07:00 to 17:00 on 06-08 to 06-12. Monday's
  duty makes 65:00 in seven days. `breaches` lists only the `worked` 66:00, and `due` says that nobody
  needs time off. NOTES.md keeps only the worst period, but warns only of the opposite case. A breach
  of a revised limit can be hidden by one of the old limit too.
- **Should `actuals` need `--replace` to turn rostered days into days off for everyone?** In the
  example, 06-11's times were loaded with a mistyped `--to 2026-06-17`, a day that was over. Six days
  of roster went, Ann's OVERDUE debt was settled, and `debts` said "No rest is owed." The receipt named
  only Dee. Nothing like `--last` undoes it, so it stands until those days' real times are loaded.
- **Should `roster` name the drivers that its file lacks, as `actuals` does?** Without Ann's rows, the
  example's roster loaded with no warning. Her unplanned 10:00 became `planned`, and left `due --days 14`.
- **Should a driver who's rostered twice at once be reported?** One roster had Ann on 06-02 22:00 to
  07:00, and the next on 06-03 05:00 to 09:00. Both loaded with no warning, and `breaches` said "No
  limit is broken." The same rows in one file are refused.
- **Should `open` carry `cover`'s warnings?** It offered drivers with no rostered duties, for a shift
  whose next rest was past the roster's end, and said neither. With names like `"Lee, Ann"`, two
  drivers read as four: `Fox, Bo, Lee, Ann`.
- **Should a duty that's covered in two halves stay open?** After 15:00 to 19:00 and 19:00 to 23:00
  were assigned, `open` still listed 15:00 to 23:00. Only a load, or `back`, takes it off the list.
- **Do the times have to hold for long rolling limits?** README.md doesn't say that they depend on
  them. With limits over 119 and 365 days added, and six-day weeks of split shifts, `open` took 10 to
  12 s on four cores for 200 drivers, a year and 100 open. Its ticket asks for under ten, and with the
  sample limits it took under 3. For 2,000 drivers and five years, `cover` went from 10 s to 44 s.
