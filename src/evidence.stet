// What was measured at the scene, and how a simulator's answer compares with it.
import json { Json }

pub type Amount = Decimal(6)

pub data Measurement is Json { name: Text, measured: Amount, tolerance: Amount }
  where not name.is_blank(), "a measurement needs a name",
    tolerance >= 0, "a tolerance can't be negative",
    measured.checked_add(tolerance) is not none and measured.checked_sub(tolerance) is not none,
    "the measurement is too large"

pub type Side = too_low | within | too_high

// One simulated value, exactly as the simulator wrote it.
pub data Reading { written: Text, side: Side }

// The simulator's output doesn't give a number for every measurement.
pub data Unreadable { why: Text }

// Both limits are worked out exactly before they become floats, so a value that's exactly on one
// counts as within it. In floats alone, 0.7 + 0.1 is less than 0.8.
fn Measurement.side_of(self, value: F64) -> Side {
  if value < nearest_float(@measured - @tolerance) { return :too_low }
  if value > nearest_float(@measured + @tolerance) { return :too_high }
  :within
}

fn nearest_float(amount: Amount) -> F64 {
  amount.text().to_float() else panic("a decimal's text is a number")
}

// Returns a reading for each measurement, in the same order.
pub fn compare(evidence: [Measurement], output: [u8]) -> List<Reading> {
  answer = json.parse(output) catch e { fail Unreadable { why: "its output isn't JSON: {e}" } }
  evidence.map(measurement => {
    node = answer.at(measurement.name)
    value = node.as_float() else fail Unreadable { why: "it gave no number for {measurement.name}" }
    Reading { written: node.json(), side: measurement.side_of(value) }
  })
}
