#!/bin/sh
# Tries the simulator's checksum on real files: a large one, links, and ones that are replaced.
set -eu

cat > study.json <<'END'
{
  "speed": {"from": 60, "to": 60, "coarse_step": 1, "fine_step": 1},
  "grip": {"from": 0.7, "to": 0.7, "coarse_step": 0.1, "fine_step": 0.1},
  "reaction": {"from": 1, "to": 1, "coarse_step": 1, "fine_step": 1},
  "evidence": [{"name": "skid", "measured": 12, "tolerance": 1}],
  "budget": 1, "timeout_seconds": 50
}
END

# Makes ./sim a link to a simulator that runs the given command, and then answers.
make_simulator() {
  change=$1
  rm -rf sim builds out
  mkdir builds
  printf '#!/bin/sh\n%s\necho %s\nexit\n' "$1" "'{\"skid\": 12}'" > builds/first
  chmod +x builds/first
  ln -s builds/first sim
}

# Takes the exit code and the summary's last line.
expect_sweep() {
  checksum=$(sha256sum < sim | cut -d' ' -f1)
  code=0
  "$PROGRAM" study.json --simulator ./sim --out out > printed || code=$?
  [ "$code" = "$1" ] || { echo "after $change, the exit code was $code"; exit 1; }
  echo "{\"program\":\"./sim\",\"sha256\":\"$checksum\"}" | cmp - out/simulator.json
  cmp printed out/summary.txt
  [ "$(tail -n 1 printed)" = "$2" ]
}

usual='Not ruled out: within speed 60, grip 0.7, reaction 1'
make_simulator true
head -c 20000000 /dev/zero >> builds/first
expect_sweep 0 "$usual"

make_simulator 'cp builds/first copy; mv copy builds/first'
expect_sweep 0 "$usual"

for command in \
  'echo >> builds/first' \
  'echo other > builds/second; ln -sf builds/second sim' \
  'rm sim' \
  'mkfifo pipe; mv pipe builds/first'
do
  make_simulator "$command"
  expect_sweep 1 "Warning: the simulator's file changed during the sweep."
done
