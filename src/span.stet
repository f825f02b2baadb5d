// A stretch of time, as from one export to another.
pub data Span { from: Moment, to: Moment }

pub fn Span.surrounds(self, inner: Span) -> Bool { @from < inner.from and inner.to < @to }
