#!/bin/sh
# Spends a budget of 10,000 runs on a grid of a billion points, with 64 simulators at once.
set -eu

axis='{"from": 0, "to": 1000, "coarse_step": 250, "fine_step": 1}'
cat > study.json <<END
{
  "speed": $axis, "grip": $axis, "reaction": $axis,
  "evidence": [{"name": "total", "measured": 1234, "tolerance": 20}],
  "budget": 10000, "timeout_seconds": 600
}
END

cat > simulator <<'END'
#!/bin/sh
echo "$*" >> launches
echo "{\"total\": $(($1 + $2 + $3))}"
END
chmod +x simulator

"$PROGRAM" study.json --simulator ./simulator --out out --jobs 64 > summary
grep -q '^The budget ran out' summary

# The runs that are listed are exactly those that the simulator saw, and none was made twice.
[ "$(wc -l < launches)" = 10000 ]
tail -n +2 out/runs.csv | cut -d, -f2-4 | tr , ' ' | sort > listed
sort -u launches | cmp - listed
[ "$(wc -l < out/journal.jsonl)" = 20000 ]
