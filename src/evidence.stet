// What was measured at the scene, and how a simulator's answer compares with it.
import json { Json }

pub type Amount = Decimal(6)

pub data Measurement is Json { name: Text, measured: Amount, tolerance: Amount }
  where not name.is_blank(), "a measurement needs a name",
    tolerance >= 0, "a tolerance can't be negative",
    measured.checked_add(tolerance) is not none and measured.checked_sub(tolerance) is not none,
    "the measurement is too large"

pub type Side = too_low | within | too_high

// One simulated value, exactly as the simulator wrote it.
pub data Reading { written: Text, side: Side }

// The simulator's output doesn't give a number for every measurement.
pub data Unreadable { why: Text }

// `side` is where the value lies against the measurement, give or take its tolerance. Each limit is
// the float that's nearest to it.
spec fn is_side_of(side: Side, value: F64, measurement: Measurement) -> Bool {
  lowest = (measurement.measured - measurement.tolerance).text().to_float()
  highest = (measurement.measured + measurement.tolerance).text().to_float()
  match side {
    :too_low => lowest is some(low) and value < low
    :within => lowest is some(low) and highest is some(high) and not (value < low or value > high)
    :too_high => highest is some(high) and value > high
  }
}

// Both limits are worked out exactly before they become floats, so a value that's exactly on one
// counts as within it. In floats alone, 0.7 + 0.1 is less than 0.8.
fn Measurement.side_of(self, value: F64) -> Side {
  claim is_side_of(result, value, self)

  if value < nearest_float(@measured - @tolerance) { return :too_low }
  if value > nearest_float(@measured + @tolerance) { return :too_high }
  :within
}

fn nearest_float(amount: Amount) -> F64 {
  amount.text().to_float() else panic("a decimal's text is a number")
}

// Returns a reading for each measurement, in the same order.
pub fn compare(evidence: [Measurement], output: [u8]) -> List<Reading> {
  claim if succeeds { result.size == evidence.size }

  // Each reading has the number that the output gives under its measurement's name, and its side.
  claim if succeeds {
    json.parse(output) returns answer and every at, measurement in evidence {
      node = answer.at(measurement.name)
      result[at].written == node.json()
        and node.as_float() is some(value)
        and is_side_of(result[at].side, value, measurement)
    }
  }

  // An output that has all the numbers is never refused.
  claim if json.parse(output) returns answer
      and every measurement in evidence { answer.at(measurement.name).as_float() is not none } {
    succeeds
  }

  answer = json.parse(output) catch e { fail Unreadable { why: "its output isn't JSON: {e}" } }
  evidence.map(measurement => {
    node = answer.at(measurement.name)
    value = node.as_float() else fail Unreadable { why: "it gave no number for {measurement.name}" }
    Reading { written: node.json(), side: measurement.side_of(value) }
  })
}
