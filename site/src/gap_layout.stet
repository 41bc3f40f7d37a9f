// Lays out the magnified gap: the required limits, the likely spread and the worst case.
import ./chain { Limits }
import ./fit { Answer }
import ./scale { Scale }
import ./spread { Bell }

// The margin leaves room for the figure at each end of a bar.
pub fn gap_scale(answer: Answer, required: Limits) -> Scale {
  scale.covering(
    Limits {
      low: min(answer.worst.low, required.low),
      high: max(answer.worst.high, required.high),
    },
    15.0,
  )
}

// What two ranges have in common, if anything.
pub fn overlap(a: Limits, b: Limits) -> Limits? {
  (low, high) = (max(a.low, b.low), min(a.high, b.high))
  if low <= high { Limits { low, high } } else { none }
}

// A point in a box that's 100 wide and 100 high, with y running down.
pub data Point { x: F64, y: F64 }

const curve_steps = 64

// The outline of the area under the bell between these limits. Parts with no tolerance have none.
pub fn area_under(bell: Bell, limits: Limits, scale: Scale) -> List<Point> {
  // Past 4.5 standard deviations the curve is flat, and steps spent there would blunt its peak.
  low = max(F64(limits.low), bell.mean - 4.5 * bell.deviation)
  high = min(F64(limits.high), bell.mean + 4.5 * bell.deviation)
  if low >= high { return [] }

  var outline: List<Point> = [Point { x: scale.at(low), y: 100.0 }]
  for step in 0..=curve_steps {
    gap = low + (high - low) * F64(step) / F64(curve_steps)
    deviations = (gap - bell.mean) / bell.deviation
    height = 100.0 * (-deviations * deviations / 2.0).exp()
    outline.push(Point { x: scale.at(gap), y: (100.0 - height).round_to(2) })
  }

  outline.push(Point { x: scale.at(high), y: 100.0 })
  outline
}
