// Shows what a swap would do if it took effect now.
import ./moves { Move }
import ./protocol { Context }
import ./roster { Roster }

pub fn parts(moves: [Move]) -> Text {
  var lines = ""
  for index, move in moves { lines.add("Part {index + 1}: {move.text()}\n") }

  lines
}

pub fn effects(roster: Roster, parts: [Move], context: Context) -> Text {
  _ = moves.make_checked(roster, parts, context.practice, context.now) catch problem {
    return "Not allowed: {problem.refusal().message}\n"
  }

  "The rest rules hold.\n"
}
