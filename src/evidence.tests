const skid = Measurement { name: "skid", measured: 0.7, tolerance: 0.1 }
const offset = Measurement { name: "offset", measured: -2, tolerance: 0 }

fn skid_side(number: Str) -> Side { compare([skid], "\{\"skid\": {number}}")[0].side }

test "a value exactly on the limit of a tolerance is within it" {
  expect skid_side(each("0.6", "0.7", "0.8", "8e-1")) == :within
  expect skid_side("0.5999999999999") == :too_low
  expect skid_side("0.8000000000001") == :too_high
}

test "readings follow the order of the evidence, and keep the simulator's digits" {
  expect compare([skid, offset], `{"offset": -2.00, "note": "wet", "skid": 1.50e1}`)
    == [Reading { written: "1.50e1", side: :too_high }, Reading { written: "-2.00", side: :within }]
}

test "output without one clear number is unreadable, and not a contradiction" {
  output = each(
    "",
    "error",
    "[0.7]",
    `{}`,
    `{"skid": 0.7`,
    `{"skid": null}`,
    `{"skid": "0.7"}`,
    `{"skid": NaN}`,
    `{"skid": Infinity}`,
    `{"skid": 1e999}`,
    `{"skid": 0.7, "skid": 9}`,
    `{"skid": 0.7} {"skid": 9}`,
  )
  expect compare([skid], output) fails Unreadable { .. }
}

test "a measurement can't be read with a negative tolerance" {
  expect json.decode<Measurement>(
    `{"name": "skid", "measured": 1, "tolerance": -1}`
  ) fails json.Error { .. }
}

// In millionths. A value that's built from these has at most 15 digits, which a float tells apart.
type Modest = Int where -400_000_000_000_000 <= it <= 400_000_000_000_000
type Vast = Int where -4_000_000_000_000_000_000 <= it <= 4_000_000_000_000_000_000

// All three numbers are in millionths.
fn side_for(measured: Int, tolerance: Int, value: Int) -> Side {
  measurement = Measurement {
    name: "x",
    measured: Amount.units(measured),
    tolerance: Amount.units(tolerance),
  }

  compare([measurement], "\{\"x\": {value}e-6}")[0].side
}

test "the side changes a millionth beyond each limit" (measured: Modest, spread: Modest) {
  tolerance = spread.abs()
  (low, high) = (measured - tolerance, measured + tolerance)
  expect [low - 1, low, measured, high, high + 1].map(value => side_for(measured, tolerance, value))
    == [:too_low, :within, :within, :within, :too_high]
}

test "however many digits it has, a value that fits is never a miss" (
  measured: Vast,
  spread: Vast,
  error: Vast,
) {
  tolerance = spread.abs()
  expect side_for(measured, tolerance, measured + error.clamp(-tolerance, tolerance)) == :within
}
