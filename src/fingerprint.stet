// Which simulator a sweep ran, as simulator.json tells the other side.
import codec
import io
import json { Json }
import sha256 { Sha256 }
import system

pub data Fingerprint { program: Text, sha256: Text? }

Fingerprint is Json { writes_null = true }

pub fn Fingerprint.of(program: Setting) -> Fingerprint {
  Fingerprint { program: copy Str(program), sha256: checksum(program) }
}

// Returns none if the file can't be read, for whatever reason. A name with no slash is looked up in
// PATH, so a file of that name here needn't be the program.
fn checksum(program: Setting) -> Text? {
  if not program.has('/') { return none }
  hash_file("{program}") catch _ { none }
}

fn hash_file(path: Path) -> Text {
  var hash = Sha256.new()
  io.open(path).read_with(chunk => hash.add(chunk))
  codec.hex(hash.digest())
}
