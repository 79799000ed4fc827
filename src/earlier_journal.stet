// Reads answers back from the journal of an earlier sweep, which a kill may have cut short.
part of journal

// Returns none if the line is damaged, or isn't of an answer. `own_program` is what the earlier
// sweep called its simulator.
pub fn answer_in(line: [u8], own_program: Str) -> Answer? {
  claim if result is some(answer) {
    json.decode<Entry>(line) returns noted and is_line_of(noted, own_program, answer)
  }

  claim every answer: Answer {
    if json.decode<Entry>(line) returns noted and is_line_of(noted, own_program, answer) {
      result == answer
    }
  }

  noted = json.decode<Entry>(line) catch _ { return none }
  (ran, program): (Moment, Text) = match noted.event {
    "matches" | "contradicts" => (noted.time, own_program)
    // An older journal doesn't name the program.
    "reused" | "kept" => (try noted.ran, noted.program else own_program)
    else => return none
  }

  place = Place {
    speed: try Amount.read(noted.speed),
    grip: try Amount.read(noted.grip),
    reaction: try Amount.read(noted.reaction),
  }

  Answer { place, ran, program, output: try noted.stdout, errors: try noted.stderr }
}

// The line closes a run that gave this answer, or says that the answer was reused or kept.
spec fn is_line_of(line: Entry, own_program: Str, answer: Answer) -> Bool {
  is_of_run = line.event == "matches" or line.event == "contradicts"
  is_passed_on = line.event == "reused" or line.event == "kept"
  ((is_of_run and line.time == answer.ran) or (is_passed_on and line.ran == answer.ran))
    and (if is_passed_on and line.program is some(program) {
      program == answer.program
    } else {
      own_program == answer.program
    })
    and Amount.read(line.speed) == answer.place.speed
    and Amount.read(line.grip) == answer.place.grip
    and Amount.read(line.reaction) == answer.place.reaction
    and line.stdout == answer.output
    and line.stderr == answer.errors
}
