// The seconds from `start` up to, but not including, `end`.
pub data Span { start: Int, end: Int }

pub fn Span.has(self, second: Int) -> Bool { @start <= second < @end }
pub fn Span.length(self) -> Int { @end - @start }
pub fn Span.is_empty(self) -> Bool { @end <= @start }
pub fn Span.middle(self) -> Int { @start + @length() / 2 }
