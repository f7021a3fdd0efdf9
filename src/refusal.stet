// Why a request was refused. The client gets `ERR`, the code's name and the message.
pub type Code =
  | usage   // The line isn't a command, or its arguments are wrong.
  | time    // A time doesn't exist, or the command can't apply to it.
  | who     // There's no such midwife, or the user may not do that.
  | roster  // The hours aren't hers, or are filled, or she'd have both roles.
  | away    // She'd be given hours in which she's away.
  | rest    // A rest rule would be broken.
  | swap    // There's no such swap or part, or the swap has ended or changed.
  | draft   // No draft is open, or the step doesn't fit it.
  | full    // A quota is used up.

pub data Refusal { code: Code, message: Text }

pub fn Refusal.new(code: Code, take message: Text) -> Refusal { Refusal { code, message } }

pub fn Refusal.reply(self) -> Text { "ERR {@code.name}: {@message}" }
