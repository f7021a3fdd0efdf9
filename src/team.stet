// The people who use the line.
import ./refusal { Refusal }
import ./rest { Rules }

pub type Name = Text where is_name(it)

// A name never has a capital or a space, so it can't pass for another part of a reply.
fn is_name(text: Str) -> Bool {
  1 <= text.size <= 32 and text.bytes.all(c => c is 'a'..='z' | '0'..='9' | '-')
}

// Whoever signs in by this name makes the roster, and takes no call.
pub const planner: Name = "planner"

pub table Role | title: Str {
  first        | "first call"
  backup       | "backup"
}

pub fn Role.other(self) -> Role {
  if self is :first { :backup } else { :first }
}

// The settings, which don't change while the server runs.
pub data Practice { midwives: List<Name>, rules: Rules = Rules {} }

pub fn Practice.midwife_named(self, word: Str) -> Name {
  @midwives.first_where(midwife => midwife == word)
    else fail Refusal(:who, "The midwives are {@midwives.join(", ")}.")
}
