// How far a gauge's limits may be edited. Only voltages and resistances have bounds.
import ./gauge { Amount, Gauge, Limits }
import ./refusal { Refusal }

const highest_voltage: Amount = 30
const lowest_resistance: Amount = 5

// Why these limits are out of bounds, if they are.
pub fn objection_to(gauge: Gauge, limits: Limits) -> Refusal? {
  if gauge.unit == :ohms and limits.low < lowest_resistance { return :near_short }
  if gauge.unit != :volts { return none }
  if limits.low < -highest_voltage or limits.high > highest_voltage { return :not_low_voltage }
  if limits.low == 0 or limits.high == 0 { return :zero_volts }

  usual = gauge.usual_limits
  if (usual.low > 0 and limits.low < 0) or (usual.high < 0 and limits.high > 0) {
    return :wrong_sign
  }

  none
}
