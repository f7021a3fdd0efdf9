// Parses a line into a request.
import ./calendar
import ./hours { Span }
import ./refusal { Refusal }

pub type Request = quit | command(Command)

// A request that changes what's stored.
pub type Command = report(Span)

pub fn parse(line: Str) -> Request {
  match line.words().list()[..] {
    ["report", from, to] => :command(:report(parse_span(from, to)))
    ["quit"] => :quit
    else => fail Refusal(:usage, "That isn't a command.")
  }
}

fn parse_span(from: Str, to: Str) -> Span {
  start = calendar.parse_time(from)
  end = calendar.parse_time(to)
  if start >= end { fail Refusal(:time, "The end has to come after the start.") }
  Span { start, end }
}
