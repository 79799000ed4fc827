// Boxes in the simulator's units, for places that needn't be on today's grid.
import ./grid { Cell, Point }
import ./study { Place, Study }

// A box includes its border.
pub data Bounds { low: Place, high: Place }

pub spec fn is_within(place: Place, box: Bounds) -> Bool {
  box.low.speed <= place.speed <= box.high.speed
    and box.low.grip <= place.grip <= box.high.grip
    and box.low.reaction <= place.reaction <= box.high.reaction
}

fn Bounds.contains(self, place: Place) -> Bool {
  @low.speed <= place.speed <= @high.speed
    and @low.grip <= place.grip <= @high.grip
    and @low.reaction <= place.reaction <= @high.reaction
}

pub fn Bounds.of_cell(study: Study, cell: Cell) -> Bounds {
  low = Point { speed: cell.speed.low, grip: cell.grip.low, reaction: cell.reaction.low }
  high = Point { speed: cell.speed.high, grip: cell.grip.high, reaction: cell.reaction.high }
  Bounds { low: study.place_at(low), high: study.place_at(high) }
}

// Returns the smallest box around the places, or none if there are none.
pub fn Bounds.around(places: [Place]) -> Bounds? {
  claim (result is none) == places.is_empty()
  claim if result is some(box) {
    every place in places { is_within(place, box) }
  }

  speeds = places.map(place => place.speed)
  grips = places.map(place => place.grip)
  reactions = places.map(place => place.reaction)
  Bounds {
    low: Place { speed: try speeds.min(), grip: try grips.min(), reaction: try reactions.min() },
    high: Place { speed: try speeds.max(), grip: try grips.max(), reaction: try reactions.max() },
  }
}

// Returns the places that are in any of the boxes.
pub fn places_within(boxes: [Bounds], places: [Place]) -> Set<Place> {
  claim every place: Place {
    result.has(place) == (places.has(place) and any box in boxes { is_within(place, box) })
  }

  var found = Set<Place>()
  add_places_within(edit found, boxes, places)
  found
}

// There may be 100,000 boxes and as many places, so this narrows the places down as it halves the
// boxes. That's quick if neighbors are listed together, as a survey's regions are.
fn add_places_within(edit found: Set<Place>, boxes: [Bounds], places: [Place]) {
  claim every place: Place {
    found.has(place)
      == ((old found).has(place)
        or (places.has(place) and any box in boxes { is_within(place, box) }))
  }

  if places.is_empty() { return }
  if boxes is [box] {
    found.extend(places.filter(place => box.contains(place)))
    return
  }

  all = Bounds.around(boxes.map(box => box.low) + boxes.map(box => box.high)) else return
  nearby = places.filter(place => all.contains(place))
  half = boxes.size / 2
  add_places_within(edit found, boxes[..half], nearby)
  add_places_within(edit found, boxes[half..], nearby)
}
