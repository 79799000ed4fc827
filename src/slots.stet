// Keeps a batch's samples in the order of its points, though they're got in two passes.
part of sweep

// A batch has a slot for each point.
type Slot =
  | waiting(Point)  // It has no answer to reuse, and hasn't been run yet.
  | skipped(Point)  // The sweep was stopped before its turn.
  | filled(Sample, reused: Frozen<Answer>?)

fn Slot.waiting_point(self) -> Point? {
  if self is :waiting(point) { point } else { none }
}

fn Slot.sample(self) -> Sample? {
  if self is :filled(sample, _) { sample } else { none }
}

fn Slot.reused_answer(self) -> Frozen<Answer>? {
  if self is :filled(_, reused) { reused } else { none }
}

fn waiting_points(slots: [Slot]) -> List<Point> { slots.filter_map(slot => slot.waiting_point()) }

// Puts each of `launched` in the place of the slot that was waiting for it.
fn fill_in(slots: [Slot], launched: [Slot]) -> List<Slot> {
  proved require are_slots_of(launched, waiting_points(slots))
  claim result.size == slots.size
  claim every at, slot in result { point_of(slot) == point_of(slots[at]) }
  claim runs_in_slots(result) == runs_in_slots(slots) + runs_in_slots(launched)
  claim every slot: Slot {
    result.has(slot) == (launched.has(slot) or (slots.has(slot) and slot is not :waiting(_)))
  }

  var merged = List<Slot>(), used = 0
  for at, slot in slots {
    invariant used == waiting_points(slots[..at]).size and used <= launched.size
    invariant merged.size == at
    invariant every earlier, done in merged { point_of(done) == point_of(slots[earlier]) }
    invariant runs_in_slots(merged) == runs_in_slots(slots[..at]) + runs_in_slots(launched[..used])
    invariant every done: Slot {
      merged.has(done)
        == (launched[..used].has(done) or (slots[..at].has(done) and done is not :waiting(_)))
    }

    prove slots == slots[..at] + [slot] + slots[at + 1..]
    if slot is :waiting(point) {
      prove waiting_points(slots)[used] == point
      merged.push(launched[used])
      used += 1
    } else {
      merged.push(slot)
    }
  }

  merged
}

spec fn point_of(slot: Slot) -> Point {
  match slot {
    :waiting(point) | :skipped(point) => point
    :filled(sample, _) => sample.point
  }
}

spec fn are_slots_of(slots: [Slot], points: [Point]) -> Bool {
  slots.size == points.size and every at, slot in slots { point_of(slot) == points[at] }
}

spec fn runs_in_slots(slots: [Slot]) -> Int {
  slots.sum(slot => if slot is :filled(sample, _) { runs_of(sample) } else { 0 })
}

// Leaving out the slots that have no sample adds no point, and repeats none.
proof fn keeps_points_apart(points: [Point], slots: [Slot]) {
  spec samples = slots.filter_map(slot => slot.sample())

  require are_slots_of(slots, points)

  claim total_runs(samples) == runs_in_slots(slots)
  claim every sample in samples { points.has(sample.point) }
  claim if has_no_repeats(points) { has_no_repeats(samples.map(sample => sample.point)) }
  claim if every slot in slots { slot is :filled(_, _) } {
    samples.map(sample => sample.point) == points
  }

  if slots.size > 0 {
    keeps_points_apart(points[..slots.size - 1], slots[..slots.size - 1])
  }
}
