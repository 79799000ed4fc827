#!/bin/sh
# Spends a budget of 10,000 runs on a grid of a billion points, with 64 simulators at once.
set -eu

axis='{"from": 0, "to": 1000, "coarse_step": 250, "fine_step": 1}'
cat > study.json <<END
{
  "speed": $axis, "grip": $axis, "reaction": $axis,
  "evidence": [{"name": "total", "measured": 1234, "tolerance": 20}],
  "budget": 10000, "timeout_seconds": 600
}
END

cat > simulator <<'END'
#!/bin/sh
echo "$*" >> launches
echo "{\"total\": $(($1 + $2 + $3))}"
END
chmod +x simulator

"$PROGRAM" study.json --simulator ./simulator --out out --jobs 64 > summary
grep -q '^The budget ran out' summary

# The runs that are listed are exactly those that the simulator saw, and none was made twice.
[ "$(wc -l < launches)" = 10000 ]
tail -n +2 out/runs.csv | cut -d, -f2-4 | tr , ' ' | sort > listed
sort -u launches | cmp - listed
[ "$(wc -l < out/journal.jsonl)" = 20000 ]

# All 10,000 answers are reused, from the second of two folders too, and nothing is launched.
mkdir half
cp out/simulator.json half
head -c "$(($(wc -c < out/journal.jsonl) / 2))" out/journal.jsonl > half/journal.jsonl
"$PROGRAM" study.json --simulator ./simulator --out again --reuse half --reuse out > summary
[ "$(tail -n 1 summary)" = 'Reused from earlier sweeps: 10000 of 10000 runs' ]
[ "$(wc -l < launches)" = 10000 ]
[ "$(wc -l < again/journal.jsonl)" = 10000 ]
for name in runs matches resolved unresolved; do cmp "out/$name.csv" "again/$name.csv"; done

# A sweep that ends one match short of enough has the same reports.
matches=$(($(wc -l < out/matches.csv) - 1))
sweep_until() {
  sed "s/\"budget\"/\"enough_matches\": $1, &/" study.json > until.json
  "$PROGRAM" until.json --simulator ./simulator --out "$2" --jobs 64 --reuse out > summary
}

sweep_until "$((matches + 1))" short
grep -q '^The budget ran out' summary
for name in runs matches resolved unresolved; do cmp "out/$name.csv" "short/$name.csv"; done

# With just enough, the runs end at the last match.
sweep_until "$matches" enough
grep -q '^Stopped at enough matches' summary
last=$(tail -n 1 out/matches.csv | cut -d, -f1)
head -n "$((last + 1))" out/runs.csv | cmp - enough/runs.csv
