// What can stand in the way of a change to the roster.
import ./calendar { show_span }
import ./hours { Span }
import ./refusal { Refusal }
import ./team { Name, Role }

pub type Problem =
  | not_hers(midwife: Name, role: Role, span: Span)
  | taken(role: Role, span: Span)
  | both_roles(midwife: Name, span: Span)

pub fn Problem.refusal(self) -> Refusal {
  match self {
    :not_hers(midwife, role, span) =>
      Refusal(:roster, "{midwife} isn't {role.title} {show_span(span)}.")
    :taken(role, span) => Refusal(:roster, "Someone is already {role.title} {show_span(span)}.")
    :both_roles(midwife, span) =>
      Refusal(:roster, "{midwife} would be both first call and backup {show_span(span)}.")
  }
}
