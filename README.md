# Midwife Call Swap Line

A TCP console where midwives hand off on-call hours, report nights spent working and find cover that
respects the practice's rest rules. The practice always needs one midwife as first call and another
as backup.

## Running it

    stet build
    export TOKENS=planner:demo-token-planner,anna:demo-token-for-anna,bea:demo-token-for-bea,cor:demo-token-for-cor
    tmp/main --listen 127.0.0.1:7070 --data data

Connect with `nc 127.0.0.1 7070`, or any other client that sends lines. TOKENS lists who may sign in.
`planner` makes the roster, and every other name is a midwife. For real use, make each token with
`openssl rand -hex 16`. Nothing is encrypted, so let other machines in only through SSH or a VPN.

## A swap
The planner fills a weekend:

    login demo-token-planner
    plan anna first 2030-03-02T08:00 2030-03-04T08:00
    plan cor backup 2030-03-02T08:00 2030-03-04T08:00

Anna gives Sunday to Bea:

    login demo-token-for-anna
    swap
    give bea first 2030-03-03T08:00 08:00

She sees what that would do:

    Part 1: anna -> bea: first call Sun 2030-03-03T08:00 to Mon 2030-03-04T08:00 (24h)
    Rest for anna: longest stretch 48h -> 24h, shortest rest over a week -> over a week, busiest 7 days 48h -> 24h.
    Rest for bea: longest stretch 0h -> 24h, shortest rest over a week -> over a week, busiest 7 days 0h -> 24h.
    Weekends in 2030 Q1: anna 40h -> 24h, bea 0h -> 16h. Spread in the team 40h -> 24h.
    The rest rules hold.
    OK Next: give, take, drop, propose or cancel.

She types `propose`. Bea gets a notice, and can `show 1`, and then `confirm 1` or `decline 1`. At
the last confirmation the swap is checked again, and takes effect whole or fails.

While a swap of several parts waits, its proposer can take one out, as in `withdraw 1 2`. The later
parts move up, and every colleague who was in it is told. What's left isn't what they agreed to, so
each one who still has a part types `show 1` and then `confirm 1`, even if she had confirmed before.
In that case her notice says that her confirmation no longer counts. If no colleague is left, the
swap has its last check at once.

## A long night
Anna types `report 01:00 05:30`. While she's recovering, the line shows her next duty, ranks the
colleagues who can take it or a piece of it, and lists the minutes that are uncovered. Each
`pick bea` adds a replacement and shows what's left. Then she types `propose`, as for any swap.

Whoever fills the most uncovered minutes ranks first, and then whoever takes the most of the duty.
After that it's the fewest weekend hours, if the duty has any, and then the lightest week.

A report covers at most 24 hours, so longer work is reported in parts. `unreport` erases all her work
in its span, whichever reports it came from. So the reply to a report lists any earlier work that it
overlaps, which she can enter again if she takes that report back.

If her duty in the next 168 hours then breaks the limit for a stretch or for 7 days, the reply has a
`Warning` line. The report is saved, she stays on duty, and nobody else gets that warning.

## Time away
Anna types `away 2030-03-05T12:00 2030-03-09` for a holiday, sickness or a clinic day, and `unaway`
to take any of it back. Nobody has to agree, and no plan or swap gives her a minute of that time.
Duty that she already has stays hers, but is uncovered, and everyone else is told.

If she has duty then, the same dialogue opens for all of it. `cover FROM TO` opens it for any span
ahead, whether or not she's away. The planner can type any of the three with her name before the
times, and sees her choices without a draft.

## Commands
| Who | Command | What it does |
|-|-|-|
| everyone | `roster [FROM TO]`, `gaps [FROM TO]` | The shifts, or the uncovered hours, by default for 7 days |
| | `aways [FROM TO]` | The midwives' time away, by default for 7 days |
| | `fairness [DATE]` | Everyone's weekend hours in a quarter, and the spread from most to fewest |
| | `swaps`, `show NUMBER` | The swaps that are waiting, or one swap |
| | `clear` | Forgets the notices that you've been shown |
| | `rules`, `help`, `quit` | |
| midwives | `swap`, `cancel` | Opens or reviews a draft, or throws it away |
| | `give NAME ROLE FROM TO` | Drafts giving your hours to a colleague |
| | `take ROLE FROM TO` | Drafts taking hours from whoever has them, or empty ones |
| | `drop PART`, `propose` | Removes a part of the draft, or sends it to the others in it |
| | `confirm NUMBER`, `decline NUMBER` | Agrees to a swap, or calls it off |
| | `withdraw NUMBER PART` | Removes a part of a waiting swap that you proposed |
| | `report FROM TO`, `unreport FROM TO` | Reports up to 24 hours of work, or erases all work in a span |
| | `away FROM TO`, `unaway FROM TO` | Marks time away, or takes it back |
| | `recover`, `cover FROM TO` | Opens the recovery dialogue again, or one for your duty in a span |
| | `pick NAME` | Picks a replacement in either dialogue |
| planner | `plan NAME ROLE FROM TO` | Puts a midwife on empty hours, within the rest rules |
| | `unplan NAME ROLE FROM TO` | Takes her off |
| | `away NAME FROM TO`, `unaway NAME FROM TO` | Marks her time away, or takes it back |
| | `cover NAME FROM TO` | Shows who could take her duty in a span |

A ROLE is `first` or `backup`. Times are Dutch: `2030-03-02T08:00`, `2030-03-02` for its midnight,
`08:00` or `now`. In the hour that comes twice in October, write the date and add `+02:00` or
`+01:00`. Each reply ends in a line that begins with `OK` or `ERR`. A line that begins with `*` is a
notice, and comes between replies.

## The rest rules
First call, backup and reported work all count as duty. Each flag takes whole hours.

| Rule | Flag | Default |
|-|-|-|
| The longest stretch of duty, with the short breaks in it | `--max-stretch` | 49, a weekend even when the clocks go back |
| The shortest break that ends a stretch | `--min-rest` | 11 |
| The most duty in any 168 hours | `--max-week` | 96 |
| The work between 22:00 and 08:00, added up, that makes a night long | `--long-night` | 4 |
| The hours without work that end her recovery from it, in which she gets no new hours | `--recovery` | 12 |

A **recovery** begins at the end of the unbroken work in which the night becomes long, and takes in
everything from there to its end, later work included. Work doesn't count toward recovery. The hours
are added up from the end of the night's last work, so ten minutes of work by day put the end off by
ten minutes. Being on call puts nothing off.

A minute is **uncovered** if nobody has the role, or the midwife who has it has left, is away or is
recovering. The reason that's given is the first of those that's true. She has left from the minute
that the line first starts without her in TOKENS, until it starts with her again. Have the planner
`unplan` her hours then, so that others can take them. Everyone is told which `gaps` lists them.

## How sure you can be
### Proved
The rules about changes hold for every save that the server makes, and src/promises.stet states most
of them. The proofs trust the libraries that store the data and check the tokens.

These jobs are only tested, for all of the rules below:
- Reading the clock, the settings and what was typed, with its names, numbers and times.
- That a request which is allowed does go through, and which refusal is given if it isn't.
- Who gets a notice, and the words and Dutch times of notices and replies, except where the table
  says more.
- That the server, as it starts, saves whatever a change to TOKENS or the settings calls for.

| What's proved | Where the proof stops |
|-|-|
| Nobody is first call and backup in the same minute, and two midwives never share a role. | The second is proved of an empty roster and of every change to it. Stored data isn't checked at startup. |
| A duty changes only by the planner's `plan` or `unplan`, or as a swap takes effect, and never in the past. | |
| A swap takes effect only when everyone who gives or takes hours in it has agreed. Then every part happens, and no other duty changes. A part that may start late moves only the hours that are still ahead. | Which parts may start late, and when a swap lapses, are only tested. |
| A midwife agrees to a swap only by her own `propose`, `withdraw` or `confirm` of it, on a connection where she signed in. A new swap has only the practice's midwives in it. Its parts change only by `withdraw`, and once it has ended, nothing about it changes. | That a draft holds what she typed, that she's shown a swap's parts, and that only those in a swap can call it off, are only tested. |
| Only its proposer withdraws a part of a swap, and only while it waits. That takes out just the part that she names, and leaves at least one. The withdrawn part never moves anyone's hours. | That her open draft is left alone is only tested. |
| A withdrawal moves no colleague's hours, and clears every colleague's agreement. A colleague's `confirm` then counts only if her connection records that she has seen what's left. | That it records this only when `show` gives her those very parts is only tested. |
| If a withdrawal leaves a swap waiting for a colleague who had agreed, the same save gives her a notice that her confirmation no longer counts. | The rest of that notice, that nobody else's says so, and that her console shows it, are only tested. |
| No plan or swap gives a midwife a minute in which she's recovering, is away or has left. Nor does it give her one in a stretch that's too long, or in 168 hours that are too heavy. The rest check refuses nothing else. | That's judged as she gets the hours, so work that she reports later can take her over a limit, and then she's warned. If she left before she ever had duty, work or time away, it's only tested that she gets no hours. |
| Only she or the planner changes a midwife's time away, and never in the past. An `away` or `unaway` changes just the minutes that it names, and nothing else changes any. | The list from `aways` is only tested. |
| No report of more than 24 hours is accepted, and the work that any one command adds lies within 24 hours. | The list of work that she had already reported is only tested. |
| If any of her duty in the next 168 hours is in a stretch that's too long, or in 168 hours that are too heavy, once her report is saved, its reply has a `Warning` line. The check behind that line finds a breach in no other case. | Which duty and limit the line names, that there's at most one, and that the reply is sent as it was made, are only tested. |
| After a `report`, an `unreport` or a save at startup, a midwife's recovery is exactly what her reported work earns under today's settings. | Finding the nights that she worked in, from 22:00 to 08:00 Dutch time, is only tested. |
| Only her own `report` and `unreport` change a midwife's work or, between restarts, her recovery. Between restarts, a covered minute becomes uncovered only by those two, `unplan` or `away`. An `away` uncovers only her own duty in its span. | |
| Once the server has saved that a midwife has left, all her duty from that minute on is uncovered. Her leaving uncovers no earlier minute. Only a start with her in TOKENS again brings her back, from that minute on. | |
| The `Uncovered` lines for a span of time have each of its uncovered minutes once and no other, with a true reason. The totals count the same minutes. | Turning each gap into a line of text, and that `gaps` and `roster` reply with those for the span that was asked for, are only tested. |
| Each step of a dialogue gives those lines and totals for all the duty that it's about. It counts her draft as cover only if that could be agreed. | Finding her next duty, that a `cover` keeps the span that was typed, the choices, and that the reply has no other `Uncovered` lines, are only tested. |

### Checked at every save
A midwife's quotas of spans. Two proved rules are also checked: that nobody shares a role, and that a
swap which has ended never changes.

### Only tested
- **Against an hour-by-hour model,** on two busy days and on ten days in which the clocks change:
  which plans, swaps, withdrawals and reports are accepted, parts that start late, lapses, recovery,
  a report's overlaps and warning, midwives who leave and come back, time away and its warning, every
  line of `roster`, `gaps` and `aways`, the ranking and picks in both dialogues, and the figures for
  rest and weekends of a draft or a waiting swap. The model has whole hours, so single minutes are
  left to the proofs and to smaller tests.
- **On a simulated network and disk:** that what was answered with `OK` survives a power failure,
  that a swap, a withdrawal with its notices, or time away with its warning, is whole whatever fails
  as it's saved, people who act at the same moment, wrong tokens, notices, and a restart with other
  settings or other midwives.
- **On drawn edits** in the recovery dialogue: that every choice can be picked and proposed.
- **On drawn shifts and minutes:** that the `gaps` which a warning names lists her uncovered duty, as
  far as 400 days reach, and that a part which has begun has the figures of a new draft of what's left.
- **By examples:** reading and showing Dutch time, most quotas, and that a midwife who uses up hers
  doesn't stop the others. test/run.py runs the built server with 50 midwives and the largest
  requests, and checks that a long search for cover doesn't hold up the other consoles.
