# Reviews

## 2027-01-07, after `withdraw` (1af09e6)
One small bug. No lost data, panic, wrong count of uncovered minutes or swap without consent.

### What was tried
All of it was on the built server, with the real clock.
- 125 random runs of 220 steps against a separate minute-by-minute model, with random rest rules,
  over both clock changes and a quarter's end: plans, time away, `cover` and its ranking, picks,
  confirmations, withdrawals, `gaps`, and about 400 kills and restarts. They always agreed. The runs
  had no reports, and no time passed in them.
- By hand: a night of 3h59m and of 4h, lapses and late starts, midwives who leave, odd times, numbers
  and bytes, two tokens for one midwife, a notice in the middle of a line, and a line that's cut off.
- 150 races of a `confirm` with a `withdraw`. Nobody got half of a trade.
- A second server on the same data, data through a link, and each data file cut short. The line
  either refused to start or had every shift.
- A `cover` of 400 days with 4, 6 and 50 midwives. Every reply took under a second.

### Bugs
1. **A part that doesn't start `now` can take effect late and in part, where it should lapse.**
   - Input, at 23:01: Bea is first call until 23:02, and Cor from then until 00:01. Anna types `swap`,
     `take first now 00:01`, `propose` and `withdraw 1 1`. That leaves Cor's part, from 23:02. At
     23:04 Cor types `show 1` and `confirm 1`.
   - Right answer: the swap has lapsed. NOTES.md lets a part start late only if it's picked or starts
     `now`, and says "The other parts stay whole".
   - What it did: `OK Swap 1 has taken effect.` Cor kept 23:02 to 23:04, and Anna got the rest.
   - The harm is small, as `show` says "or what's left once agreed" of that part. The hour-by-hour
     model expects the same, so the owner may prefer to change the rule.

### For the owner to decide
Each of these was seen, and looks deliberate.
1. **A late answer can turn a trade one-sided.** Anna gives Bea her duty from `now`, and takes Bea's
   Sunday. Bea confirms in the duty's last minute, works that minute, and Anna works both days.
   Should a trade lapse sooner, or need Anna's agreement again?
2. **One shift that ends unanswered lapses all the cover.** Anna is off sick for two weeks, and picks
   Cor for the rest of today and Bea for next week. Bea confirms. When today's shift ends without
   Cor's answer, the whole swap lapses, and it's too late to `withdraw` that part. Should a picked part
   that's over just drop out?
3. **A colleague isn't told that her confirmation was cleared.** Bea confirms, and Anna withdraws
   Cor's part. Bea's notice says only `Type: show 1`. If she thinks that she has answered, the swap
   lapses. This is the open question in NOTES.md.
4. **Reported work can break a rest rule with no warning.** Anna has 48 hours of duty from 23:01, and
   reports work from 08:00 until then. That's a stretch of 63 hours, against a limit of 49. It's no
   long night, so neither she nor anyone else is told. Should the reply to `report` say so?
5. **The warning that a midwife has left can point to a list without her hours.** It says `24h of her
   duty is uncovered. Type: gaps`, but `gaps` shows 7 days, and her duty was 25 days off. The warning
   for time away names its span. Should this one?
6. **Only the midwife herself is told of an `unplan`,** though it leaves hours uncovered.
7. **Typing the same `cover` again throws away her picks.** It says so, but only afterward, whereas
   `recover` keeps them.
8. **`fairness now` is refused with a hint to write `now`:** `Write a time as 2027-03-01T08:00,
   2027-03-01, 08:00 or now.` It takes only a date.
