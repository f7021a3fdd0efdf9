// The people who use the line.

pub type Name = Text where is_name(it)

// A name never has a capital or a space, so it can't pass for another part of a reply.
fn is_name(text: Str) -> Bool {
  1 <= text.size <= 32 and text.bytes.all(c => c is 'a'..='z' | '0'..='9' | '-')
}
