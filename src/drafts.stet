// A swap that a midwife is putting together. It belongs to her connection, and binds nobody.
import ./dialogue { Topic }
import ./moves { Move }
import ./preview
import ./problems { Problem }
import ./protocol { Context, Step }
import ./refusal { Refusal }
import ./roster { Roster }
import ./shifts

const max_moves = 100

pub data Draft {
  moves: List<Move> = [],
  topic: Topic? = none,     // It has one if it's a dialogue.
  offers: List<Move> = [],  // The replacements that she was last shown in it.
}

pub fn no_draft() -> Refusal { Refusal(:draft, "You have no draft. Open one with: swap") }

// Returns the reply. A step that's refused leaves the draft as it was.
pub fn run(edit open: Draft?, roster: Roster, context: Context, step: Step) -> Text {
  if step is :open and open is none { open = Draft {} }
  var draft = copy (open else fail no_draft())
  match step {
    :open => {}
    :give(to, role, span, may_start_late) => {
      if span.hours().without(roster.schedule(context.user).duty(role)).first() is some(missing) {
        fail Problem.not_hers(context.user, role, missing)
      }

      draft.add(Move { role, span, from: context.user, to, may_start_late })
    }
    :take_over(role, span, may_start_late) => {
      taken = shifts.divide(roster, role, span.hours())
      for shift in taken {
        if shift.midwife is some(holder) and not context.practice.midwives.has(holder) {
          fail Refusal(:who, "{holder} has left the practice. Ask the planner to unplan her hours.")
        }
      }

      for shift in taken {
        draft.add(Move {
          role,
          span: shift.span,
          from: shift.midwife,
          to: context.user,
          may_start_late,
        })
      }
    }
    :pick(colleague) => {
      offer = draft.offers.first_where(move => move.to == colleague)
        else fail Refusal(:draft, "{colleague} isn't among your choices of replacement.")
      draft.add(offer)
    }
    :drop(number) => {
      if not (1 <= number <= draft.moves.size) { fail Refusal(:draft, "There's no such part.") }
      _ = draft.moves.remove(number - 1)
    }
    :cancel => {
      open = none
      return "OK The draft is gone."
    }
  }

  reply = draft.review(roster, context)
  open = draft
  reply
}

// A part may break a rule, since a later part may mend that.
fn Draft.add(edit self, take move: Move) {
  if move.from == some(move.to) {
    fail Refusal(:draft, "Some of those hours would go from you to you.")
  }

  if @moves.find_where(part => part.role == move.role and part.span.overlaps(move.span))
      is some(index) {
    fail Refusal(:draft, "Part {index + 1} already moves some of those hours.")
  }

  if @moves.size >= max_moves { fail Refusal(:full, "A swap has at most {max_moves} parts.") }
  @moves.push(move)
}

// Shows where the draft stands. A dialogue keeps its offers, so that a pick gets just what was
// shown.
pub fn Draft.review(edit self, roster: Roster, context: Context) -> Text {
  if @topic is some(topic) {
    (reply, offers) = dialogue.review(topic, context.user, @moves, roster, context)
    @offers = offers
    return reply
  }

  if @moves.is_empty() { return "OK The draft is empty. Next: give, take or cancel." }

  preview.parts(@moves)
    + preview.effects(roster, @moves, context)
    + "OK Next: give, take, drop, propose or cancel."
}
