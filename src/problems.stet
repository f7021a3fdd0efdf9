// What can stand in the way of a change to the roster.
import ./calendar { show_length, show_span, show_time }
import ./hours { Minute, Span }
import ./refusal { Refusal }
import ./team { Name, Role }

pub type Problem =
  | not_hers(midwife: Name, role: Role, span: Span)
  | taken(role: Role, span: Span)
  | both_roles(midwife: Name, span: Span)
  | too_late(span: Span)
  | has_left(midwife: Name)
  | away(midwife: Name, span: Span)
  | recovering(midwife: Name, span: Span)
  | long_stretch(midwife: Name, stretch: Span, max_hours: Int)
  | heavy_week(midwife: Name, start: Minute, minutes: Int, max_hours: Int)

pub fn Problem.refusal(self) -> Refusal {
  match self {
    :not_hers(midwife, role, span) =>
      Refusal(:roster, "{midwife} isn't {role.title} {show_span(span)}.")
    :taken(role, span) => Refusal(:roster, "Someone is already {role.title} {show_span(span)}.")
    :both_roles(midwife, span) =>
      Refusal(:roster, "{midwife} would be both first call and backup {show_span(span)}.")
    :too_late(span) => Refusal(:time, "It's too late for {show_span(span)}.")
    :has_left(midwife) => Refusal(:who, "{midwife} has left the practice.")
    :away(midwife, span) => Refusal(:away, "{midwife} is away {show_span(span)}.")
    :recovering(midwife, span) =>
      Refusal(:rest, "{midwife} is recovering from a long night {show_span(span)}.")
    :long_stretch(midwife, stretch, max_hours) => Refusal(
      :rest,
      "{midwife} would get no rest {show_span(stretch)}, and the limit is {max_hours}h.",
    )
    :heavy_week(midwife, start, minutes, max_hours) => Refusal(
      :rest,
      "{midwife} would have {show_length(minutes)} in the 7 days from {show_time(start)}, and the limit is {max_hours}h.",
    )
  }
}
