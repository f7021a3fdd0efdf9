// Parses a line into a request.
import ./calendar { parse_span }
import ./hours { Minute, Span }
import ./refusal { Refusal }

pub type Request = quit | command(Command)

// A request that changes what's stored.
pub type Command = report(Span)

pub fn parse(line: Str, now: Minute) -> Request {
  match line.words().list()[..] {
    ["report", from, to] => :command(:report(parse_span(from, to, now, :latest)))
    ["quit"] => :quit
    else => fail Refusal(:usage, "That isn't a command.")
  }
}
