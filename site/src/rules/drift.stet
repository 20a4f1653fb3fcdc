// How one gauge's readings move during a soak, and where they go on its plot.
import ./gauge { Limits, Number }
import ./log { Reading }

pub const width = 104.0
pub const height = 44.0
const margin = 4.0

pub data Point { x: F64, y: F64, is_good: Bool }

// The band between `high_y` and `low_y` is what the limits allow.
pub data Plot { points: List<Point>, high_y: F64, low_y: F64 }

// The scale stretches to take in a reading that's outside the limits.
pub fn Plot.new(readings: [Reading], limits: Limits, minutes: Int) -> Plot {
  values = readings.map(reading => F64(reading.value))
  (low, high) = (F64(limits.low), F64(limits.high))
  bottom = min(low, values.min() else low)
  top = max(high, values.max() else high)
  points = readings.map(reading => Point {
    x: scale(F64(reading.prompt.minute), 0.0, F64(minutes), width),
    y: scale(F64(reading.value), top, bottom, height),
    is_good: reading.is_good(),
  })

  Plot { points, high_y: scale(high, top, bottom, height), low_y: scale(low, top, bottom, height) }
}

fn scale(value: F64, first: F64, last: F64, length: F64) -> F64 {
  share = if first == last { 0.5 } else { (value - first) / (last - first) }
  margin + share * (length - 2.0 * margin)
}

// The change from the first reading to the latest, once there are two.
pub fn drift(readings: [Reading]) -> Number? {
  if readings.size < 2 { return none }
  readings[readings.size - 1].value - readings[0].value
}
