# Notes

## Rules that must always hold
### Duty
1. I'm never first call and backup at the same moment, and nobody shares my role with me.
2. I'm never handed a minute in which I'm away, or hours that break a rest rule, judged at the moment
   that I get them.

### Swaps
3. A swap happens whole or not at all.
4. No swap moves my hours, or gives me any, unless I agreed to that very swap.
5. Only I can withdraw a part of a swap that I proposed, and only while it waits. That part then never
   moves anyone's hours.
6. Whenever a withdrawal leaves a swap waiting for me again, I'm told so.

### Reported work
7. No report of more than 24 hours is accepted.
8. My recovery is exactly what my reported work earns under today's settings, after a report, an
   unreport or a restart.
9. If my duty in the coming 168 hours breaks a stretch or 7-day limit after my report, its reply
   tells me.

### Time away
10. Only I or the planner can change my time away, never in the past, and that moves nobody's duty.

### Cover
11. Every uncovered minute is reported, and no covered one is, even when the clocks change.
12. No minute counts as covered by a midwife who is away in it or had left by then, and her leaving
    uncovers no earlier minute.

### Saved data
13. What the line has confirmed is still there after a crash.

## Other rules that a user would notice
### Consoles and notices
- Anything but a right `login` as the first line closes the connection.
- Everyone who can sign in sees the whole roster and every swap.
- A notice is shown at each sign-in until it's cleared.

### Times
- A start with no date is today, but in a report it's the last time that the clock showed it. An end
  with no date is the next time after the start. Either is refused if the clocks skip that time, or
  show it twice, or if it falls outside the years 2000 to 2999.
- Plans and swaps can't start in the past, and a report can't end in the future. A report's 24 hours
  are elapsed ones, and are checked after all else about its times.
- `fairness` refuses `now` and a time with no date, though its refusal suggests them.

### The planner
- The planner takes no call, and doesn't need a midwife's agreement. She's told of each `plan`,
  `unplan`, `away` or `unaway` that the planner types for her, even an `away` that changes nothing.
  Nobody else is told of an `unplan`, though it leaves hours uncovered.
- Only the planner puts a NAME in `away`, `unaway` or `cover`, and it has to be in TOKENS.

### Rest and weekends
- Only the hours that someone gains are held to the rest rules, so she can always give hours away.
  A long night, any other report or a stricter setting never takes her off a duty.
- A report's warning is about the earliest unbroken duty that breaks a limit, in both roles together
  and cut to the next 168 hours. It names the stretch if that duty breaks both. It comes even if the
  report isn't the cause, or she's recovering or away for that duty.
- A night has 10 hours, so a `--long-night` above that all but turns recovery off.
- Weekend fairness is advice, and never stops a swap. A weekend is Saturday 00:00 to Monday 00:00,
  both roles count alike, and the totals are for a calendar quarter.
- A draft's or a waiting swap's figures are about the hours that would move in that minute, though its
  `Part` lines give the hours as they were drafted. Those for rest are about the stretches within a
  day of the hours that move, the rests beside them, and any rest that those hours fall in.

### Swaps
- Proposing counts as agreeing, so a swap that only takes empty hours happens at once. Anyone in a
  swap can call it off while it waits. One that fails or lapses has to be proposed anew.
- A swap's parts are checked in their order. Within a part, time away comes before the rest rules,
  and the refusal names the first span of it in that part.
- A waiting swap reserves nothing. Of two for the same hours, the first to be agreed gets them. The
  other goes on waiting, with no notice to those in it, and fails its last check.
- A swap lapses if any part's hours begin before everyone has agreed. But a part that's picked in
  either dialogue, or that starts `now`, runs from the minute of agreement, and makes the whole swap
  lapse only once it's over. So does every part of a `take` that starts `now`, even one that itself
  begins later. The other parts stay whole. So if she trades today's duty for a Sunday, and her
  colleague confirms in its last minute, she works both, unless she has declined by then.

### Withdrawing a part
- Withdrawing counts as agreeing to what's left, and clears everyone else's agreement, even that of a
  midwife who has left and can't give it again. A colleague's notice says so only if she had confirmed
  since any earlier withdrawal, and still has a part.
- A colleague's `confirm` is then refused until `show` has given her the swap as it now is, on that
  same connection. So a `confirm` that crosses with a `withdraw` agrees to nothing. She can `decline`
  without looking.
- The proposer's `withdraw` makes an overdue swap lapse even if she names an unknown part, or its
  only one. Nothing is withdrawn then.

### Drafts and the dialogues that find cover
- A draft belongs to its connection, and is lost with it. A `cover` that finds any duty replaces it,
  even if it's an earlier `cover` of the same span. A recovery dialogue replaces any draft but its
  own. Each says so if parts are lost.
- A report opens the recovery dialogue only while she's recovering. After that she has to use
  `cover` or `swap`.
- The recovery dialogue is about what's left of each unbroken duty that reaches into her recovery, or
  else the next one, and lists first call before backup. A `cover` dialogue is about what's left of
  her duty in its span, as time passes, and lists it by time. She keeps whatever she doesn't give away.
- A replacement is offered for one piece at a time, and can be picked again for another. The backup
  isn't offered for first call in the same minutes, since that would only move the gap. Nobody is
  offered hours that the draft itself gives her.
- If the duty has weekends in several quarters, the ranking counts the weekend hours of the first.
- A dialogue doesn't mention swaps that are already waiting. It offers no choices while its draft
  isn't allowed, so a pick that's over has to be dropped first.
- A long search for replacements lets other requests go on, and answers by the roster as it was when
  it began.

### Time away
- Spans of time away that touch or overlap join. It isn't duty or work, and changes no figure for
  rest, recovery or weekends.

### Leaving the practice
- A midwife who has left gets no new hours, and a `take` of any of hers is refused at once. She stays
  on the roster until the planner takes her off, or a swap that she had already agreed to moves her
  hours. She keeps her time away, but `aways` lists it only while she's in TOKENS.
- Her leaving and her return are dated by the clock as the line starts. If the clock is later set
  back, they stay where they are, and she's given no hours between them.

### Warnings of uncovered duty
- If a report or an `away` puts more of her duty in her recovery or her time away, everyone but
  whoever typed it is told. If a restart with new settings does, everyone is. The warning of a long
  night counts her duty ahead in the recovery. That of an `away` counts all her duty in the span
  typed, and comes even if she was recovering then.
- If a midwife leaves with any duty ahead, everyone is told once, even if she was recovering for all
  of it. The warning counts all that duty, and names a `gaps` from its start to its last end, cut to
  the first 400 days of 24 hours.

### Saved data
- The line doesn't start if it can't save what a change to TOKENS or the settings calls for.
- In data from a build that didn't record who had left, a midwife who was already missing from TOKENS
  has left from this build's first start.
- An earlier build won't start on data that has something it doesn't know: a midwife's leaving, time
  away or a withdrawn part.

### Quotas
- A line has 1,024 bytes, a span 400 days, and a swap 100 parts.
- A midwife has 20 swaps waiting, her latest 500 notices, and 10,000 separate spans in each role, of
  work and of time away, past ones included. She can propose 10,000 swaps in all, and after that still
  confirm her colleagues'.
