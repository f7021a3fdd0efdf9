// Minutes, and spans of them. They're counted in UTC, so changing the clocks can't lose one.

// Minutes since 1970. The range lies within the years that a calendar can show.
pub type Minute = Int where -1_000_000_000 <= it <= 4_000_000_000

// A span includes its start and not its end.
pub data Span { start: Minute, end: Minute } where start < end

pub fn Span.minutes(self) -> Int { @end - @start }
