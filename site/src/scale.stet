// Maps microns onto the width of a drawing.
import ./chain { Limits }

pub data Scale { start: F64, length: F64 }

// A scale that shows these limits, with `margin` percent of the drawing left on each side.
pub fn covering(limits: Limits, margin: F64) -> Scale {
  length = F64(max(limits.high - limits.low, 1)) / (1.0 - margin / 50.0)
  Scale { start: F64(limits.low + limits.high) / 2.0 - length / 2.0, length }
}

// How far across the drawing a length is, in percent.
pub fn Scale.at(self, microns: F64) -> F64 { ((microns - @start) / @length * 100.0).round_to(3) }

// A stretch of the drawing, in percent.
pub data Span { left: F64, width: F64 }

pub fn Scale.span(self, from: Int, to: Int) -> Span {
  left = @at(F64(min(from, to)))
  Span { left, width: (@at(F64(max(from, to))) - left).round_to(3) }
}
