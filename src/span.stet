// A stretch of a line, for clipping the line to a box one axis at a time.

pub data Span { low: F64, high: F64 }

pub const whole_line = Span { low: -F64.infinity(), high: F64.infinity() }

pub fn Span.is_empty(self) -> Bool { @low > @high }

pub fn Span.has(self, t: F64) -> Bool { @low <= t <= @high }

pub fn Span.nearest(self, t: F64) -> F64 { t.clamp(@low, @high) }

pub fn Span.widened(self, margin: F64) -> Span { Span { low: @low - margin, high: @high + margin } }

// Keeps each t for which `start + rate * t` is within `limits`.
pub fn Span.clipped(self, start: F64, rate: F64, limits: Span) -> Span {
  claim if @has(0.0) and start == 0.0 and rate.is_finite() and limits.has(0.0) { result.has(0.0) }

  if rate == 0.0 {
    return if limits.has(start) {
      self
    } else {
      Span { low: F64.infinity(), high: -F64.infinity() }
    }
  }

  (a, b) = ((limits.low - start) / rate, (limits.high - start) / rate)
  Span { low: max(@low, min(a, b)), high: min(@high, max(a, b)) }
}

expect whole_line.clipped(1.0, -2.0, Span { low: 0.0, high: 9.0 }) == Span { low: -4.0, high: 0.5 }
expect whole_line.clipped(1.0, 0.0, Span { low: 0.0, high: 9.0 }) == whole_line
expect whole_line.clipped(10.0, 0.0, Span { low: 0.0, high: 9.0 }).is_empty()
