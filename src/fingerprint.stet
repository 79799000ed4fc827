// Which simulator a sweep ran, as simulator.json tells the other side.
import codec
import io
import json { Json }
import sha256 { Sha256 }
import system

pub data Fingerprint { program: Text, sha256: Text? }

Fingerprint is Json { writes_null = true }

pub fn Fingerprint.of(program: Setting) -> Fingerprint {
  Fingerprint { program: "{program}", sha256: checksum(program) }
}

// Takes the checksum again, if there was one. A file that can no longer be read counts as changed.
pub fn Fingerprint.has_changed(self, program: Setting) -> Bool {
  claim never uses files except [files.read]

  @sha256 is not none and checksum(program) != @sha256
}

// Returns none if the file can't be read, for whatever reason. A name with no slash is looked up in
// PATH, so a file of that name here needn't be the program.
fn checksum(program: Setting) -> Text? {
  if not program.has('/') { return none }
  hash_file("{program}") catch _ { none }
}

fn hash_file(path: Path) -> Text {
  file = io.open(path)

  // A pipe or a device in the simulator's place might never end, and would hold up the reports.
  if file.stat().kind is not :file { fail file.error(:not_file) }

  var hash = Sha256.new()
  file.read_with(chunk => hash.add(chunk))
  codec.hex(hash.digest())
}
