# Midwife Call Swap Line

A midwifery practice always needs one midwife as first call and another as backup. This line keeps
that roster. It's a text console over TCP, where midwives hand off on-call hours, report nights spent
working and find cover that respects the practice's rest rules. A swap takes effect only when everyone
in it has agreed, and the line shows every minute that's left uncovered.

## From starting the line to a first swap
Build the server and start it, in this folder:

    stet build
    export TOKENS=planner:demo-token-planner,anna:demo-token-for-anna,bea:demo-token-for-bea,cor:demo-token-for-cor
    tmp/main --listen 127.0.0.1:7070 --data data

Leave it running. A connection belongs to whoever signs in on it, so **each person needs her own**.
Open three more terminals, and in each run `nc 127.0.0.1 7070`, or any other client that sends lines.
Below, `>` marks what you type, and isn't typed itself. The example expects a new `data` folder.

In the first terminal, the planner fills a weekend:

    OK Midwife Call Swap Line. Sign in with: login TOKEN
    > login demo-token-planner
    OK Hello, planner. Type help for the commands.
    > plan anna first 2030-03-02T08:00 2030-03-04T08:00
    OK anna is first call Sat 2030-03-02T08:00 to Mon 2030-03-04T08:00 (48h).
    > plan cor backup 2030-03-02T08:00 2030-03-04T08:00
    OK cor is backup Sat 2030-03-02T08:00 to Mon 2030-03-04T08:00 (48h).

In the second, Anna drafts giving Sunday to Bea, sees what that would do, and proposes it. A line that
begins with `*` is a notice, and starts with the time when it was sent, so yours will differ.

    OK Midwife Call Swap Line. Sign in with: login TOKEN
    > login demo-token-for-anna
    OK Hello, anna. Type help for the commands.
    * Fri 2027-01-08T09:00 The planner made you first call Sat 2030-03-02T08:00 to Mon 2030-03-04T08:00 (48h).
    > swap
    OK The draft is empty. Next: give, take or cancel.
    > give bea first 2030-03-03T08:00 08:00
    Part 1: anna -> bea: first call Sun 2030-03-03T08:00 to Mon 2030-03-04T08:00 (24h)
    Rest for anna: longest stretch 48h -> 24h, shortest rest over a week -> over a week, busiest 7 days 48h -> 24h.
    Rest for bea: longest stretch 0h -> 24h, shortest rest over a week -> over a week, busiest 7 days 0h -> 24h.
    Weekends in 2030 Q1: anna 40h -> 24h, bea 0h -> 16h. Spread in the team 40h -> 24h.
    The rest rules hold.
    OK Next: give, take, drop, propose or cancel.
    > propose
    OK Swap 1 is waiting for bea.

In the third, Bea reads the swap and confirms it. She could type `decline 1` instead.

    OK Midwife Call Swap Line. Sign in with: login TOKEN
    > login demo-token-for-bea
    OK Hello, bea. Type help for the commands.
    * Fri 2027-01-08T09:01 Swap 1 by anna needs your answer. Type: show 1
    > show 1
    Part 1: anna -> bea: first call Sun 2030-03-03T08:00 to Mon 2030-03-04T08:00 (24h)
    Rest for anna: longest stretch 48h -> 24h, shortest rest over a week -> over a week, busiest 7 days 48h -> 24h.
    Rest for bea: longest stretch 0h -> 24h, shortest rest over a week -> over a week, busiest 7 days 0h -> 24h.
    Weekends in 2030 Q1: anna 40h -> 24h, bea 0h -> 16h. Spread in the team 40h -> 24h.
    The rest rules hold.
    OK Swap 1 by anna is waiting for bea.
    > confirm 1
    OK Swap 1 has taken effect.

Sunday is now Bea's, and Anna gets a notice. At its last confirmation a swap is checked again, and
then it either takes effect whole or fails.

## Running it for a practice
TOKENS lists who may sign in. `planner` makes the roster, and every other name is a midwife. For real
use, make each token with `openssl rand -hex 16`. Nothing is encrypted, so let other machines in only
through SSH or a VPN.

Everything that the line saves is in the folder that `--data` names. **Stop the line before you copy
that folder by hand, or restore it from a copy.** To stop it, press Ctrl-C or send it SIGTERM, and wait
until it has exited. If its files are replaced while it runs, it can lose a change that it answered
with `OK`, or leave data that it can't start on.

## Withdrawing a part of a swap
While a swap of several parts waits, its proposer can take one out, as in `withdraw 1 2`. The later
parts move up, and every colleague who was in it is told. What's left isn't what they agreed to, so
each one who still has a part types `show 1` and then `confirm 1`, even if she had confirmed before.
In that case her notice says that her confirmation no longer counts. If no colleague is left, the
swap has its last check at once.

## A long night
Anna types `report 01:00 05:30`. While she's recovering, the line shows her next duty, ranks the
colleagues who can take it or a piece of it, and lists the minutes that are uncovered. Each
`pick bea` adds a replacement and shows what's left. Then she types `propose`, as for any swap.

Whoever fills the most uncovered minutes ranks first, and then whoever takes the most of the duty.
After that it's the fewest weekend hours, if the duty has any, and then the lightest week.

A report covers at most 24 hours, so longer work is reported in parts. `unreport` erases all her work
in its span, whichever reports it came from. So the reply to a report lists any earlier work that it
overlaps, which she can enter again if she takes that report back.

If her duty in the next 168 hours then breaks the limit for a stretch or for 7 days, the reply has a
`Warning` line. The report is saved, she stays on duty, and nobody else gets that warning.

## Time away
Anna types `away 2030-03-05T12:00 2030-03-09` for a holiday, sickness or a clinic day, and `unaway`
to take any of it back. Nobody has to agree, and no plan or swap gives her a minute of that time.
Duty that she already has stays hers, but is uncovered, and everyone else is told.

If she has duty then, the same dialogue opens for all of it. `cover FROM TO` opens it for any span
ahead, whether or not she's away. The planner can type any of the three with her name before the
times, and sees her choices without a draft.

## Commands
| Who | Command | What it does |
|-|-|-|
| everyone | `roster [FROM TO]`, `gaps [FROM TO]` | The shifts, or the uncovered hours, by default for 7 days |
| | `aways [FROM TO]` | The midwives' time away, by default for 7 days |
| | `fairness [DATE]` | Everyone's weekend hours in a quarter, and the spread from most to fewest |
| | `swaps`, `show NUMBER` | The swaps that are waiting, or one swap |
| | `clear` | Forgets the notices that you've been shown |
| | `rules`, `help`, `quit` | |
| midwives | `swap`, `cancel` | Opens or reviews a draft, or throws it away |
| | `give NAME ROLE FROM TO` | Drafts giving your hours to a colleague |
| | `take ROLE FROM TO` | Drafts taking hours from whoever has them, or empty ones |
| | `drop PART`, `propose` | Removes a part of the draft, or sends it to the others in it |
| | `confirm NUMBER`, `decline NUMBER` | Agrees to a swap, or calls it off |
| | `withdraw NUMBER PART` | Removes a part of a waiting swap that you proposed |
| | `report FROM TO`, `unreport FROM TO` | Reports up to 24 hours of work, or erases all work in a span |
| | `away FROM TO`, `unaway FROM TO` | Marks time away, or takes it back |
| | `recover`, `cover FROM TO` | Opens the recovery dialogue again, or one for your duty in a span |
| | `pick NAME` | Picks a replacement in either dialogue |
| planner | `plan NAME ROLE FROM TO` | Puts a midwife on empty hours, within the rest rules |
| | `unplan NAME ROLE FROM TO` | Takes her off |
| | `away NAME FROM TO`, `unaway NAME FROM TO` | Marks her time away, or takes it back |
| | `cover NAME FROM TO` | Shows who could take her duty in a span |

A ROLE is `first` or `backup`. Times are Dutch: `2030-03-02T08:00`, `2030-03-02` for its midnight,
`08:00` or `now`. In the hour that comes twice in October, write the date and add `+02:00` or
`+01:00`. Each reply ends in a line that begins with `OK` or `ERR`. A line that begins with `*` is a
notice, and comes between replies.

## The rest rules
First call, backup and reported work all count as duty. Each flag takes whole hours.

| Rule | Flag | Default |
|-|-|-|
| The longest stretch of duty, with the short breaks in it | `--max-stretch` | 49, a weekend even when the clocks go back |
| The shortest break that ends a stretch | `--min-rest` | 11 |
| The most duty in any 168 hours | `--max-week` | 96 |
| The work between 22:00 and 08:00, added up, that makes a night long | `--long-night` | 4 |
| The hours without work that end her recovery from it, in which she gets no new hours | `--recovery` | 12 |

A **recovery** begins at the end of the unbroken work in which the night becomes long, and takes in
everything from there to its end, later work included. Work doesn't count toward recovery. The hours
are added up from the end of the night's last work, so ten minutes of work by day put the end off by
ten minutes. Being on call puts nothing off.

A minute is **uncovered** if nobody has the role, or the midwife who has it has left, is away or is
recovering. The reason that's given is the first of those that's true. She has left from the minute
that the line first starts without her in TOKENS, until it starts with her again. Have the planner
`unplan` her hours then, so that others can take them. Everyone is told which `gaps` lists them.

## What is proved, and what is only tested
A rule that's *proved* has been shown by the compiler to hold for every roster and every request. A
rule that's *tested* has held in the cases that were tried. In short, this is what's proved:
- You're never first call and backup at once, and you never share your role with a colleague.
- Apart from the planner's changes, your duty changes only by a swap that you agreed to. A swap
  happens whole or not at all.
- You're never given hours in which you're away or recovering, or that break a rest limit at the
  moment that you get them.
- Only you can change the work that you've reported, and only you or the planner your time away.
- When the line works out which minutes are uncovered, it misses none and adds none.

The proofs are about what the line decides and saves. It's only tested that the line reads the clock
and your typing correctly, that it words its answers correctly, that notices reach your screen, and
that what it has confirmed survives a power cut. The sections below give each rule exactly, and say in
italics where its proof stops.

### Limits of all the proofs
The rules about changes hold for every save that the server makes. src/promises.stet says where each
numbered rule of NOTES.md is stated. The proofs trust the libraries that store the data and check the
tokens. For all of the rules below, it's only tested that:
- the line correctly reads the clock, the settings and what was typed, with its names, numbers and
  times;
- a request which is allowed does go through, and one which isn't gets the right refusal;
- the right people get a notice, and notices and replies have the right words and Dutch times, except
  where a rule below says more;
- the server, as it starts, saves whatever a change to TOKENS or the settings calls for.

### Proved about duty and rest
- Nobody is first call and backup in the same minute, and two midwives never share a role.
  *The second is proved of an empty roster and of every change to it. Stored data isn't checked at
  startup.*
- A duty changes only by the planner's `plan` or `unplan`, or as a swap takes effect, and never in the
  past.
- No plan or swap gives a midwife a minute in which she's recovering, is away or has left. Nor does it
  give her one in a stretch that's too long, or in 168 hours that are too heavy. The rest check refuses
  nothing else.
  *That's judged as she gets the hours, so work that she reports later can take her over a limit, and
  then she's warned. If she left before she ever had duty, work or time away, it's only tested that she
  gets no hours.*

### Proved about swaps
- A swap takes effect only when everyone who gives or takes hours in it has agreed. Then every part
  happens, and no other duty changes. A part that may start late moves only the hours that are still
  ahead.
  *Which parts may start late, and when a swap lapses, are only tested.*
- A midwife agrees to a swap only by her own `propose`, `withdraw` or `confirm` of it, on a connection
  where she signed in. A new swap has only the practice's midwives in it. Its parts change only by
  `withdraw`, and once it has ended, nothing about it changes.
  *It's only tested that a draft holds what she typed, that she's shown a swap's parts, and that only
  those in a swap can call it off.*
- Only its proposer withdraws a part of a swap, and only while it waits. That takes out just the part
  that she names, and leaves at least one. The withdrawn part never moves anyone's hours.
  *It's only tested that her open draft is left alone.*
- A withdrawal moves no colleague's hours, and clears every colleague's agreement. A colleague's
  `confirm` then counts only if her connection records that she has seen what's left.
  *It's only tested that it records this just when `show` gives her those very parts.*
- If a withdrawal leaves a swap waiting for a colleague who had agreed, the same save gives her a
  notice that her confirmation no longer counts.
  *The rest of that notice is only tested. So is that nobody else's says so, and that her console shows
  it.*

### Proved about reported work
- No report of more than 24 hours is accepted, and the work that any one command adds lies within 24
  hours.
  *The list of work that she had already reported is only tested.*
- Only her own `report` and `unreport` change a midwife's work or, between restarts, her recovery.
- After a `report`, an `unreport` or a save at startup, her recovery is exactly what her reported work
  earns under today's settings.
  *Finding the nights that she worked in, from 22:00 to 08:00 Dutch time, is only tested.*
- If any of her duty in the next 168 hours is in a stretch that's too long, or in 168 hours that are
  too heavy, once her report is saved, its reply has a `Warning` line. The check behind that line finds
  a breach in no other case.
  *It's only tested that the warning names the right duty and limit, that there's at most one, and that
  the reply is sent as it was made.*

### Proved about time away and leaving
- Only she or the planner changes a midwife's time away, and never in the past. An `away` or `unaway`
  changes just the minutes that it names, and nothing else changes any.
  *The list from `aways` is only tested.*
- Once the server has saved that a midwife has left, all her duty from that minute on is uncovered.
  Her leaving uncovers no earlier minute. Only a start with her in TOKENS again brings her back, from
  that minute on.

### Proved about uncovered minutes
- Between restarts, a covered minute becomes uncovered only by `report`, `unreport`, `unplan` or
  `away`. An `away` uncovers only her own duty in its span.
- The `Uncovered` lines for a span of time have each of its uncovered minutes once and no other, with
  a true reason. The totals count the same minutes.
  *Turning each gap into a line of text is only tested. So is that `gaps` and `roster` reply with those
  for the span that was asked for.*
- Each step of a dialogue gives those lines and totals for all the duty that it's about. It counts her
  draft as cover only if that could be agreed.
  *Finding her next duty and her choices is only tested. So is that a `cover` keeps the span that was
  typed, and that the reply has no other `Uncovered` lines.*

### Checked at every save
The line checks each midwife's quotas of spans before it saves a change. It also checks two proved
rules then: that nobody shares a role, and that a swap which has ended never changes.

### Only tested
- **The line is compared with an hour-by-hour model,** on two busy days and on ten days in which the
  clocks change. That covers which plans, swaps, withdrawals and reports are accepted, parts that start
  late, lapses, recovery, a report's overlaps and warning, midwives who leave and come back, and time
  away with its warning. It also covers every line of `roster`, `gaps` and `aways`, the ranking and
  picks in both dialogues, and the figures for rest and weekends of a draft or a waiting swap. The model
  has whole hours, so single minutes are left to the proofs and to smaller tests.
- **The server is run on a simulated network and disk.** Those tests check that what was answered with
  `OK` survives a power failure. They check that a swap, a withdrawal with its notices, or time away
  with its warning, is whole whatever fails as it's saved. They also try people who act at the same
  moment, wrong tokens, notices, and a restart with other settings or other midwives.
- **Random edits are made in the recovery dialogue,** to check that every choice can be picked and
  proposed.
- **Random shifts and minutes are tried,** to check that the `gaps` which a warning names lists her
  uncovered duty, as far as 400 days reach, and that a part which has begun has the figures of a new
  draft of what's left.
- **Examples check** reading and showing Dutch time, most quotas, and that a midwife who uses up hers
  doesn't stop the others. test/run.py runs the built server with 50 midwives and the largest
  requests, and checks that a long search for cover doesn't hold up the other consoles.

To check all of this yourself, run `stet prove --thorough` and then `stet test --thorough --scripts`.
