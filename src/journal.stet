// A line of JSON for the start and the end of every run, and one for every answer that's reused or
// kept, in the order in which they happened. Each is on the disk before the sweep goes on, so the
// journal survives a kill or a power cut.
//
// This file writes today's journal. earlier_journal.stet reads answers back from an earlier one.
part earlier_journal

import io
import json { Json }
import tasks
import ./evidence { Amount }
import ./simulator { Run }
import ./study { Place, Scenario }

data Entry is Json {
  time: Moment,
  event: Text,
  speed: Text,
  grip: Text,
  reaction: Text,
  attempt: Int,
  why: Text? = none,
  stdout: Text? = none,
  stderr: Text? = none,
  ran: Moment? = none,    // For an earlier answer, this is when its run ended,
  program: Text? = none,  // and this is the simulator's name in the sweep that made the run.
}

// What a clean run printed, when it ended, and what its own sweep called the simulator.
pub data Answer { place: Place, ran: Moment, program: Text, output: Text, errors: Text }

// The file stays open, so that running out of descriptors can't keep a run off the record.
pub type Journal { file: io.File }

pub fn Journal.new(take file: io.File) -> Journal { Journal { file } }

pub fn Journal.note_start(self, scenario: Scenario, attempt: Int) {
  claim if succeeds { Journal.write_synced returned _ }
  claim Journal.write_synced.calls.size <= 1
  claim before Journal.write_synced(_, line) {
    line.event == "start" and names_run(line, scenario, attempt)
  }

  @write_synced(entry("start", scenario, attempt))
}

pub fn Journal.note_end(self, scenario: Scenario, attempt: Int, run: Run) {
  claim if succeeds { Journal.write_synced returned _ }
  claim Journal.write_synced.calls.size <= 1
  claim before Journal.write_synced(_, line) {
    line.event == run.outcome.label()
      and line.why == run.outcome.why()
      and names_run(line, scenario, attempt)
  }

  claim before Journal.write_synced(_, line) {
    line.stdout == run.output and line.stderr == run.errors
  }

  start = entry(run.outcome.label(), scenario, attempt)
  @write_synced(Entry { ..start, why: run.outcome.why(), stdout: run.output, stderr: run.errors })
}

pub fn Journal.note_reuse(self, answer: Answer) {
  claim if succeeds { Journal.write_synced returned _ }
  claim Journal.write_synced.calls.size <= 1
  claim before Journal.write_synced(_, line) { line.event == "reused" and passes_on(line, answer) }

  @write_synced(entry_of_answer("reused", answer))
}

// Passes on earlier answers that weren't reused. There may be 100,000, so they share one sync.
pub fn Journal.note_kept(self, answers: [Frozen<Answer>]) {
  claim if succeeds {
    every answer in answers {
      any Journal.write_unsynced(_, line) returned _ {
        line.event == "kept" and passes_on(line, answer.value)
      }
    }
  }

  claim if succeeds {
    after Journal.write_unsynced(_, _) returned _ { io.File.sync returned _ }
  }

  if answers.is_empty() { return }
  @sync_after(() => {
    for answer in answers { @write_unsynced(entry_of_answer("kept", answer.value)) }
  })
}

spec fn passes_on(line: Entry, answer: Answer) -> Bool {
  names_run(line, answer.place.scenario(), 1)
    and line.ran == answer.ran
    and line.program == answer.program
    and line.stdout == answer.output
    and line.stderr == answer.errors
}

spec fn names_run(line: Entry, scenario: Scenario, attempt: Int) -> Bool {
  line.speed == scenario.speed
    and line.grip == scenario.grip
    and line.reaction == scenario.reaction
    and line.attempt == attempt
}

fn entry(event: Str, scenario: Scenario, attempt: Int) -> Entry {
  Scenario { speed, grip, reaction } = scenario
  Entry { time: Clock.now(), event, speed, grip, reaction, attempt }
}

fn entry_of_answer(event: Str, answer: Answer) -> Entry {
  Answer { place, ran, program, output, errors } = answer
  Entry { ..entry(event, place.scenario(), 1), stdout: output, stderr: errors, ran, program }
}

fn Journal.write_synced(self, line: Entry) {
  // The whole line is written, and then synced.
  claim if succeeds {
    last io.File.add(_, bytes) returned _ and bytes == "{json.encode(line)}\n"
  }

  claim if succeeds {
    after io.File.add(_, _) returned _ { io.File.sync returned _ }
  }

  @sync_after(() => @write_unsynced(line))
}

// Every line is saved through this. It also works in a task that's been canceled, since a run that
// was stopped is still a run.
fn Journal.sync_after(self, write_lines: fn() fails io.Error) {
  tasks.uncanceled(forever, () => {
    write_lines()
    @file.sync()
  })
}

fn Journal.write_unsynced(self, line: Entry) {
  claim if succeeds {
    last io.File.add(_, bytes) returned _ and bytes == "{json.encode(line)}\n"
  }

  if @ends_mid_line() { @file.add("\n") }
  @file.add("{json.encode(line)}\n")
}

// A write that failed may have left part of a line. The runs that were under way still add theirs,
// which couldn't be read if they were joined to it.
fn Journal.ends_mid_line(self) -> Bool {
  size = @file.size()
  size > 0 and @file.read_exact(size - 1, 1) != "\n"
}
