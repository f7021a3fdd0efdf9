// Helpers that pick the lines of a reply by how they begin.
pub fn lines_starting(reply: Str, starts: [Str]) -> List<Text> {
  reply.lines().filter(text => starts_with_any(text, starts)).map(text => copy text)
}

pub fn lines_not_starting(reply: Str, starts: [Str]) -> List<Text> {
  reply.lines().filter(text => not starts_with_any(text, starts)).map(text => copy text)
}

fn starts_with_any(text: Str, starts: [Str]) -> Bool {
  starts.any(start => text.starts_with(start))
}
