// What a change to the stored data may do. This is only for claims, and never runs.
//
// Here is where to find each rule of NOTES.md that must always hold. A name with no file beside it
// is in promises/, under a heading with its rule's number.
//
// | Rule | Stated by |
// |-|-|
// | 1, roles | nobody_has_both_roles (roster.stet), State.rules (state.stet) |
// | 2, new hours | keeps_to_rest, gives_no_time_away |
// | 3, whole swaps | swaps_whole_or_not |
// | 4, consent | agrees_only_for_user, agrees_only_as_seen, keeps_to_consent, holds_nobody_to_half |
// | 5, withdrawing | withdraws_just_its_part, moves_no_withdrawn_part |
// | 6, being asked again | tells_whom_it_awaits_again |
// | 7, long reports | adds_at_most_a_day, Command.is_permitted (protocol.stet) |
// | 8, recovery | reworks_recovery, reworks_every_recovery, Rules.earns (rest.stet) |
// | 9, overwork | warns_of_overwork |
// | 10, time away | keeps_her_time_away |
// | 11, uncovered minutes | find (gaps.stet), total (gaps.stet), review (dialogue.stet) |
// | 12, who is cover | follows_tokens, Roster.uncovered (roster.stet) |
// | 13, crashes | Nothing: it's only tested, in failures.tests |
part promises/effects, promises/harms, promises/upkeep

import ./drafts { Draft }
import ./hours { Minute, Span }
import ./moves
import ./protocol { Command, Context, Seen }
import ./rest { Rules }
import ./roster { Roster }
import ./state { State }
import ./swaps { Swap }
import ./team { Name, Role }

// All that a command promises of the data that it saves. `draft` is the one that its user had open.
pub spec fn are_kept(
  before: State,
  after: State,
  context: Context,
  draft: Draft?,
  seen: Seen,
  command: Command,
) -> Bool {
  does_just_its_job(before, after, context, draft, seen, command)
    and does_no_harm(before, after, context, command)
}
