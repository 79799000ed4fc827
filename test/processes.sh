#!/bin/sh
# Tries the built program with real simulators that hang, crash and leave processes behind.
set -eu

cat > study.json <<'END'
{
  "speed": {"from": 1, "to": 6, "coarse_step": 1, "fine_step": 1},
  "grip": {"from": 0.7, "to": 0.7, "coarse_step": 0.1, "fine_step": 0.1},
  "reaction": {"from": 1, "to": 1, "coarse_step": 1, "fine_step": 1},
  "evidence": [{"name": "skid", "measured": 12, "tolerance": 1}],
  "budget": 20, "attempts": 2, "timeout_seconds": 3
}
END

cat > simulator <<'END'
#!/bin/sh
echo "$1" >> launches
linger() { sleep 60 & echo $! >> lingering; }
case $1 in
  1) if mkdir hung_once 2> /dev/null; then linger; wait; fi ;;
  2) trap '' TERM; linger; wait ;;
  3) echo '{"skid": 99}'; kill -KILL $$ ;;
  4) linger ;;
  5) printf '\377' >&2; exec yes ;;
  6) sleep 0.05 & ;;
esac
echo '{"skid": 12}'
END
chmod +x simulator

expect_equal() {
  [ "$1" = "$2" ] || { printf 'expected:\n%s\nbut got:\n%s\n' "$2" "$1"; exit 1; }
}

# Gives a process that was killed ten seconds to go. One that nobody has reaped counts as gone.
expect_none_lingering() {
  for pid in $(cat lingering); do
    tries=0
    while grep -qs '^State:.[^Z]' "/proc/$pid/status"; do
      tries=$((tries + 1))
      [ "$tries" -lt 100 ] || { echo "process $pid is still running"; exit 1; }
      sleep 0.1
    done
  done
}

"$PROGRAM" study.json --simulator ./simulator --out whole > /dev/null
expect_equal "$(cut -d, -f2,5-7 whole/runs.csv)" "speed,attempt,result,why
1,1,hung,it didn't finish within timeout_seconds
1,2,matches,
2,1,hung,it didn't finish within timeout_seconds
2,2,hung,it didn't finish within timeout_seconds
3,1,failed,it was killed by signal 9
4,1,failed,it left a process running
5,1,failed,it printed more than max_output_bytes
6,1,matches,"
expect_equal "$(wc -l < launches)" 8

# What a run printed is kept though it was killed, with a mark for each byte that isn't UTF-8.
expect_equal "$(grep -cF '"stdout":"{\"skid\": 99}\n"' whole/journal.jsonl)" 1
expect_equal "$(grep -cF "$(printf '"stderr":"\357\277\275')" whole/journal.jsonl)" 1

expect_equal "$(grep -c failed_run whole/unresolved.csv)" 5
expect_none_lingering

# Starts a sweep, and sends it a signal while its second run hangs.
sed 's/"timeout_seconds": 3/"timeout_seconds": 50/' study.json > patient.json
stop_with() {
  rm lingering
  "$PROGRAM" patient.json --simulator ./simulator --out "$1" --jobs 1 > /dev/null &
  sweep=$!
  until [ -s lingering ]; do kill -0 "$sweep"; sleep 0.1; done
  kill "-$1" "$sweep"
  code=0
  wait "$sweep" 2> /dev/null || code=$?
  expect_equal "$code" "$2"
  expect_none_lingering
}

stop_with TERM 143
expect_equal "$(cut -d, -f2,6 TERM/runs.csv)" "speed,result
1,matches
2,interrupted"

stop_with KILL 137
expect_equal "$(grep -c '"event":"start"' KILL/journal.jsonl)" 2
[ ! -e KILL/summary.txt ]

# A machine that can't start any more simulators stops the sweep, and the reports are still saved.
sed 's/"to": 6/"to": 200/; s/"budget": 20/"budget": 400/' patient.json > wide.json
printf '#!/bin/sh\nexec sleep 40\n' > sleeper
chmod +x sleeper
code=0
(ulimit -n 128; "$PROGRAM" wide.json --simulator ./sleeper --out crowded -j 200 > log 2>&1) || code=$?
expect_equal "$code" 1
expect_equal "$(tail -n +2 crowded/runs.csv | cut -d, -f6 | sort -u)" "interrupted
not_started"
