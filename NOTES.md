# Notes

## Open questions about the spec
- Does any real data have duty or time away in the year 3000? An earlier build could save up to a day
  of it, by an end with no date. It still opens, but no command can name those hours now. If that
  midwife leaves, and they're within her warning's 400 days, the `gaps` that it names is refused.

## Rules that must always hold
1. I'm never first call and backup at the same moment, and nobody shares my role with me.
2. A swap happens whole or not at all.
3. No swap moves my hours, or gives me any, unless I agreed to that very swap.
4. I'm never handed hours that break a rest rule, judged at the moment that I get them.
5. Every uncovered minute is reported, and no covered one is, even when the clocks change.
6. What the line has confirmed is still there after a crash.
7. No minute counts as covered by a midwife who had left by then, and her leaving uncovers no earlier
   minute.
8. My recovery is exactly what my reported work earns under today's settings, after a report, an
   unreport or a restart.
9. I'm never given a minute in which I'm away, and never count as cover in one.
10. Only I or the planner can change my time away, never in the past, and that moves nobody's duty.
11. Only I can withdraw a part of a swap that I proposed, and only while it waits.
12. A part that I've withdrawn never moves anyone's hours.
13. No report of more than 24 hours is accepted.
14. If my duty in the coming 168 hours breaks a stretch or 7-day limit after my report, its reply
    tells me.
15. Whenever a withdrawal leaves a swap waiting for me again, I'm told so.

## Other rules that a user would notice
- The practice's rest rules are the defaults that README.md lists.
- The planner has an account that takes no call. The planner can fill empty hours and take a midwife
  off, without asking her. She is told.
- A midwife who reports a long night stays on the roster until someone agrees to take over, and her
  hours within the recovery count as uncovered.
- A report opens the recovery dialogue only while she's recovering. After that she has to use
  `cover` or `swap`.
- A swap lapses if its hours begin before everyone has agreed. But a part that's picked in
  either dialogue, or that starts `now`, runs from the minute of agreement. So may every part of a
  `take` that starts `now`, even one that itself begins later. The other parts stay whole. So if she
  trades today's duty for a Sunday, and her colleague confirms in its last minute, she works both,
  unless she has declined by then.
- Only the hours that someone gains are held to the rest rules, so she can always give hours away.
  A report, or a stricter setting, never takes her off a duty.
- A report's warning is about the earliest unbroken duty that breaks a limit, in both roles together
  and cut to the next 168 hours. It names the stretch if that duty breaks both. It comes even if the
  report isn't the cause, or she's recovering or away for that duty.
- Weekend fairness is advice, and never stops a swap. A weekend is Saturday 00:00 to Monday 00:00,
  both roles count alike, and the totals are for a calendar quarter.
- A draft's figures for rest are about the stretches within a day of the hours that move, the
  rests beside them, and any rest that those hours fall in.
- A draft's or a waiting swap's figures, for rest and for weekends, are about the hours that would
  move in that minute. Its `Part` lines give the hours as they were drafted.
- A start with no date is today, but in a report it's the last time that the clock showed it. An end
  with no date is the next time after the start. Either is refused if the clocks skip that time, or
  show it twice, or if it falls outside the years 2000 to 2999.
- A night has 10 hours, so a `--long-night` above that all but turns recovery off.
- Plans and swaps can't start in the past, and a report can't end in the future.
- A report's 24 hours are elapsed ones, and are checked after all else about its times. Longer
  reports that an earlier build saved still count.
- A draft belongs to its connection, and is lost with it. A `cover` that finds any duty replaces it,
  even if it's an earlier `cover` of the same span. A recovery dialogue replaces any draft but its
  own. Each says so if parts are lost.
- Proposing counts as agreeing, so a swap that only takes empty hours happens at once. Anyone in a
  swap can call it off while it waits. One that fails or lapses has to be proposed anew.
- Withdrawing a part counts as agreeing to what's left, and clears everyone else's agreement, even
  that of a midwife who has left and can't give it again. A colleague's notice says so only if she
  had confirmed since any earlier withdrawal, and still has a part.
- After a `withdraw`, a colleague's `confirm` is refused until `show` has given her the swap as it now
  is, on that same connection. So a `confirm` that crosses with a `withdraw` agrees to nothing. She
  can `decline` without looking.
- The proposer's `withdraw` makes an overdue swap lapse even if she names an unknown part, or its
  only one. Nothing is withdrawn then.
- A waiting swap reserves nothing. Of two for the same hours, the first to be agreed gets them.
- Her next duty is what's left of each unbroken duty that reaches into her recovery, or else the next
  one. She keeps whatever she doesn't give away.
- A replacement is offered for one piece at a time, and can be picked again for another. The backup
  isn't offered for first call in the same minutes, since that would only move the gap. Nobody is
  offered hours that the draft itself gives her.
- Time away needs nobody's agreement, and spans of it that touch or overlap join. It isn't duty or
  work, and changes no figure for rest, recovery or weekends. A midwife who leaves keeps hers, but
  `aways` lists it only while she's in TOKENS.
- Only the planner puts a NAME in `away`, `unaway` or `cover`, and it has to be in TOKENS. The midwife
  is told of each `away` or `unaway` by the planner, even an `away` that changes nothing.
- A swap's parts are checked in their order. Within a part, time away comes before the rest rules,
  and the refusal names the first span of it in that part.
- If an `away` makes her away for more of her duty than before, everyone but whoever typed it is told,
  even if she was recovering then. The notice counts all her duty in the span typed, and the notice of
  a long night counts just her duty in the recovery.
- A `cover` dialogue is about what's left of her duty in its span, as time passes. If that has
  weekends in several quarters, the ranking counts the weekend hours of the first.
- Recovery always follows today's settings, for past nights too. If a restart with new ones leaves
  hours uncovered, everyone is told. If that can't be saved, the line doesn't start.
- Everyone who can sign in sees the whole roster and every swap.
- A notice is shown at each sign-in until it's cleared. Everyone is told when a long night leaves
  hours uncovered.
- A midwife who is removed from TOKENS gets no new hours, and a `take` of any of hers is refused at
  once. She stays on the roster until the planner takes her off, or a swap that she had already
  agreed to moves her hours.
- If a midwife leaves with any duty ahead, everyone is told once, even if she was recovering for all
  of it. The warning counts all that duty, and names a `gaps` from its start to its last end, cut to
  the first 400 days of 24 hours. If the line can't save that she has left or come back, it doesn't
  start.
- An absence is dated by the clock at the start that begins or ends it. If the clock is later set
  back, it stays where it is, and she's given no hours in it.
- In data from a build that kept no absences, a midwife who was already missing from TOKENS has left
  from this build's first start. Such a build won't start on data that has an absence.
- A build from before time away won't start on data that has any, nor one from before `withdraw` on
  data in which a part was withdrawn.
- A long search for replacements lets other requests go on, and answers by the roster as it was when
  it began.
- Anything but a right `login` as the first line closes the connection.
- Quotas: a line has 1,024 bytes, a span 400 days, and a swap 100 parts. A midwife has 20 swaps
  waiting, her latest 500 notices, and 10,000 separate spans in each role, of work and of time away,
  past ones included. She can propose 10,000 swaps in all, and after that still confirm her
  colleagues'.
