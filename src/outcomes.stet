// What a command did, and how that becomes its reply. The reply is made once the command has been
// saved, so that a search for replacements can't delay or lose the save.
import ./dialogue
import ./drafts { Draft }
import ./hours { Span }
import ./protocol { Context }
import ./refusal { Refusal }
import ./roster { Roster }
import ./team { Name }

// `news` says what happened, in whole sentences with no OK or ERR.
pub data Outcome { news: Text, kind: Kind }

pub type Kind =
  | done
  | fell_through                     // A swap lapsed or failed. That's an ERR, but it's saved.
  | worked                           // She may now be recovering.
  | away(midwife: Name, span: Span)  // She may have duty then.

pub fn Outcome.new(kind: Kind, take news: Text) -> Outcome { Outcome { news, kind } }

pub fn Outcome.reply(self, edit draft: Draft?, roster: Roster, context: Context) -> Text {
  claim result.contains(@news)

  match @kind {
    :fell_through => Refusal(:swap, @news).reply()
    :worked => "{@news}\n{dialogue.run(edit draft, roster, context, :recover)}"
    :away(midwife, span) if dialogue.has_duty(roster, midwife, span) =>
      "{@news}\n{dialogue.run(edit draft, roster, context, :cover(midwife, span))}"
    :done | :away(_, _) => "OK {@news}"
  }
}
