import ./evidence { Amount }

type Digit = Int where 0 <= it <= 9

fn place_of(digits: [Digit; 3]) -> Place {
  Place { speed: Amount(digits[0]), grip: Amount(digits[1]), reaction: Amount(digits[2]) }
}

test "a place is found just when some box has it" (
  corners: List<[Digit; 3]>,
  spots: List<[Digit; 3]>,
) {
  boxes = corners.map(corner => {
    low = place_of(corner)
    high = Place { speed: low.speed + 5, grip: low.grip + 4, reaction: low.reaction + 3 }
    Bounds { low, high }
  })

  places = spots.map(spot => place_of(spot))
  expect places_within(boxes, places)
    == Set.of(places.filter(place => boxes.any(box => box.contains(place))))
}
