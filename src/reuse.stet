// Reads the folders that --reuse names, and refuses any that may be of another simulator, or that
// the new results would change.
import cli
import io
import json
import ./earlier { Earlier }
import ./fingerprint { Fingerprint }
import ./journal
import ./study { Study }
import ./summary { simulator_warning }

pub data Unusable { why: Text }

pub fn read(folders: [cli.File], out: cli.File, study: Study, today: Fingerprint) -> Earlier {
  claim never uses files except [files.read]
  claim if succeeds {
    add_folder.calls.size == folders.size and add_folder never failed
  }

  var found = Earlier.new(today.program)
  for folder in folders {
    add_folder(edit found, folder.path(), study, today) catch e {
      why = match e {
        Unusable(unusable) => unusable.why
        io.Error(error) => "{error}"
      }

      fail refusal(folder, why)
    }
  }

  // Results below an earlier folder would change it. The folder itself is refused later, since
  // --out has to be empty.
  for folder in folders {
    if io.is_within(out.path(), folder.path()) and not io.is_within(folder.path(), out.path()) {
      fail refusal(folder, "{out.text()} is inside it")
    }
  }

  found
}

fn refusal(folder: cli.File, why: Str) -> Unusable {
  Unusable { why: "can't reuse {folder.text()}: {why}" }
}

fn add_folder(edit found: Earlier, path: Path, study: Study, today: Fingerprint) {
  claim if succeeds { check_simulator(today: today) returned _ }
  claim before Earlier.add(_, _, _) { check_simulator(today: today) returned _ }
  claim before Earlier.add(_, _, answer) { last journal.answer_in returned line and line == answer }

  // A run is put down to its own folder's simulator, and not to today's.
  claim before journal.answer_in(_, own_program) {
    last check_simulator(checked, _, _) returned _ and checked.program == own_program
  }

  // The folder is opened once, so all three files are of the same sweep, even if it's renamed.
  folder = io.Folder.open_to_read(path)
  record = folder.read("simulator.json")
  recorded = json.decode<Fingerprint>(record) catch e {
    fail Unusable { why: "its simulator.json can't be read: {e}" }
  }

  // A sweep that was killed has no summary. One that's there but can't be read may hold a warning.
  summary_text = folder.read("summary.txt") catch io.Error { reason: :missing, .. } { [] }
  check_simulator(recorded, today, summary_text)
  folder.open("journal.jsonl").each_line(line => {
    if journal.answer_in(line, recorded.program) is some(answer) { found.add(study, answer) }
  })
}

fn check_simulator(recorded: Fingerprint, today: Fingerprint, summary_text: [u8]) {
  claim succeeds
    == (recorded.sha256 is some(checksum)
      and today.sha256 == checksum
      and not summary_text.contains(simulator_warning))

  then = recorded.sha256 else fail Unusable { why: "it has no checksum of its simulator" }
  now = today.sha256 else fail Unusable {
    why: "today's simulator has no checksum, as its name has no slash or its file can't be read",
  }

  if then != now {
    fail Unusable { why: "its simulator's checksum differs from today's" }
  }

  if summary_text.contains(simulator_warning) {
    fail Unusable { why: "its summary warns that the simulator's file changed" }
  }
}
