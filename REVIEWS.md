# Reviews

## 2027-01-07, after `withdraw` (1af09e6)
One small bug. No lost data, panic, wrong count of uncovered minutes or swap without consent.

### What was tried
All of it was on the built server, with the real clock.
- 125 random runs of 220 steps against a separate minute-by-minute model, with random rest rules,
  over both clock changes and a quarter's end: plans, time away, `cover` and its ranking, picks,
  confirmations, withdrawals, `gaps`, and about 400 kills and restarts. They always agreed. The runs
  had no reports, and no time passed in them.
- By hand: a night of 3h59m and of 4h, lapses and late starts, midwives who leave, odd times, numbers
  and bytes, two tokens for one midwife, a notice in the middle of a line, and a line that's cut off.
- 150 races of a `confirm` with a `withdraw`. Nobody got half of a trade.
- A second server on the same data, data through a link, and each data file cut short. The line
  either refused to start or had every shift.
- A `cover` of 400 days with 4, 6 and 50 midwives. Every reply took under a second.

### Bugs
1. **A part that doesn't start `now` can take effect late and in part, where it should lapse.**
   - Input, at 23:01: Bea is first call until 23:02, and Cor from then until 00:01. Anna types `swap`,
     `take first now 00:01`, `propose` and `withdraw 1 1`. That leaves Cor's part, from 23:02. At
     23:04 Cor types `show 1` and `confirm 1`.
   - Right answer: the swap has lapsed. NOTES.md lets a part start late only if it's picked or starts
     `now`, and says "The other parts stay whole".
   - What it did: `OK Swap 1 has taken effect.` Cor kept 23:02 to 23:04, and Anna got the rest.
   - The harm is small, as `show` says "or what's left once agreed" of that part. The hour-by-hour
     model expects the same, so the owner may prefer to change the rule.

### For the owner to decide
Each of these was seen, and looks deliberate.
1. **A late answer can turn a trade one-sided.** Anna gives Bea her duty from `now`, and takes Bea's
   Sunday. Bea confirms in the duty's last minute, works that minute, and Anna works both days.
   Should a trade lapse sooner, or need Anna's agreement again?
2. **One shift that ends unanswered lapses all the cover.** Anna is off sick for two weeks, and picks
   Cor for the rest of today and Bea for next week. Bea confirms. When today's shift ends without
   Cor's answer, the whole swap lapses, and it's too late to `withdraw` that part. Should a picked part
   that's over just drop out?
3. **A colleague isn't told that her confirmation was cleared.** Bea confirms, and Anna withdraws
   Cor's part. Bea's notice says only `Type: show 1`. If she thinks that she has answered, the swap
   lapses. This is the open question in NOTES.md.
4. **Reported work can break a rest rule with no warning.** Anna has 48 hours of duty from 23:01, and
   reports work from 08:00 until then. That's a stretch of 63 hours, against a limit of 49. It's no
   long night, so neither she nor anyone else is told. Should the reply to `report` say so?
5. **The warning that a midwife has left can point to a list without her hours.** It says `24h of her
   duty is uncovered. Type: gaps`, but `gaps` shows 7 days, and her duty was 25 days off. The warning
   for time away names its span. Should this one?
6. **Only the midwife herself is told of an `unplan`,** though it leaves hours uncovered.
7. **Typing the same `cover` again throws away her picks.** It says so, but only afterward, whereas
   `recover` keeps them.
8. **`fairness now` is refused with a hint to write `now`:** `Write a time as 2027-03-01T08:00,
   2027-03-01, 08:00 or now.` It takes only a date.

## 2027-01-07, a second look (154dbdd)
One very small bug, in a figure that's only advice. No panic, wrong recovery or wrong count of
uncovered minutes. The bug and the questions above are still open.

### What was tried
This looked where the first review didn't.
- 400 random runs of 150 steps against a new minute-by-minute model, **with reports and passing
  time**, over both clock changes, New Year and a leap day. They had about 11,800 reports, 1,400
  recovery dialogues, 1,100 picks, 260 lapses, and 1,800 kills with a restart under other rules. They
  always agreed. These runs used a scratch build that reads its clock from a file and looks for lapses
  more often. Everything below was seen on the program as it's committed.
- Data from four earlier builds, and going back to them. Nothing was lost, and each old build refused
  just the data that NOTES.md says.
- Writes that fail, by a limit on file size. Reading went on, and a draft could be proposed afterward.
- The data removed, moved or replaced while in use (question 4).
- 900 consoles, one that never reads, half a line left for two minutes, 390 requests sent at once and
  then a half-close or SIGTERM, more than 500 notices, and 100,000 requests with no growth in memory.
- Ten years of shifts and reports, for 3, 6 and 50 midwives, and a draft of 99 parts of 13 months each.
  Each start and reply that was timed took under 0.3 seconds.

### Bugs
1. **Once a late part has begun, its figures for rest can be about the wrong stretch.**
   - Input, on Thu at 23:27: Bea reports work on Wed from 13:27 to 23:27. Anna is first call until
     03:27, and types `swap`, `give bea first now 03:27` and `propose`. At 23:29 Bea types `show 1`.
   - Right answer: `Rest for bea: longest stretch 0h -> 3h58m`, which a new draft of the same hours
     gave in that minute. NOTES.md counts "the stretches within a day of the hours that move", and
     those now start 24h02m after her work.
   - What it did: `longest stretch 10h -> 10h, shortest rest over a week -> 24h02m`.
   - The harm is slight, as the other figures and `The rest rules hold.` were right.

### For the owner to decide
1. **Undoing a mistyped report also erases the true ones under it.** Anna is on call, and a true
   report leaves 153 minutes of her duty uncovered. On 2027-01-07 she then types last year by mistake,
   `report 2026-01-07T20:00 now`, and 8763h27m of work is accepted. She takes back that same span by
   `unreport`, which erases all her work in it. `gaps` now counts her as cover while she should be
   recovering, and nobody is told. No command lists reported work, so she can't see what to enter
   again. Should a report have a limit well under 400 days, or should work be listed?
2. **A request for cover stays open after someone else has taken the hours.** Anna asks Bea, types
   `recover`, which doesn't mention that swap, and asks Cor too. Bea confirms. Cor isn't told, and
   `swaps` still says that it's waiting for her. Her `confirm` then fails. Should she be told sooner?
3. **An old pick hides the choices after a new report.** Anna picks Bea, never proposes, and leaves
   her console open until that shift is over. Her next `report` or `recover` shows her next duty, but
   `Not allowed: It's too late for …` and no choices, until she drops the old part. Should a pick
   that's over drop out by itself?
4. **A backup that's put in place under a running line can go unnoticed.** That took a replacement and
   a new save within 5 ms of the last save. At 24 ms or more, the save was always refused. With the
   folder swapped, one `plan` got `OK` and wasn't there after a restart. With the files copied over,
   saves went on getting `OK`, and the line then refused to start on damaged data. This looks like the
   store library's way. README.md says nothing of backups. Should it say how to make one, and to stop
   the line before restoring it?

## Since those reviews
The ticket "Don't lose my reported work, and tell me what I need to act on" dealt with both bugs, the
first review's questions 3, 4 and 5, and the second's question 1. For the first bug, the owner changed
the rule. The other questions are still open.
