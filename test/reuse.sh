#!/bin/sh
# Tries --reuse on real folders: links, pipes, and a journal with damage that no sweep would write.
set -eu

cat > study.json <<'END'
{
  "speed": {"from": 1, "to": 3, "coarse_step": 1, "fine_step": 1},
  "grip": {"from": 0.7, "to": 0.7, "coarse_step": 0.1, "fine_step": 0.1},
  "reaction": {"from": 1, "to": 1, "coarse_step": 1, "fine_step": 1},
  "evidence": [{"name": "skid", "measured": 12, "tolerance": 1}],
  "budget": 3, "timeout_seconds": 50
}
END

cat > simulator <<'END'
#!/bin/sh
printf 'not UTF-8: \377' >&2
echo '{"skid": 12}'
END
chmod +x simulator

sweep() { "$PROGRAM" study.json --simulator ./simulator "$@"; }

# Takes the folder, and how many of its answers should be reused.
expect_reuse() {
  sweep --out out --reuse "$1" > printed
  [ "$(tail -n 1 printed)" = "Reused from earlier sweeps: $2 of 3 runs" ] || { cat printed; exit 1; }
  cmp first/runs.csv out/runs.csv
  rm -r out
}

# Takes the folder, and where the results would go.
expect_refusal() {
  code=0
  sweep --out "$2" --reuse "$1" 2> message || code=$?
  [ "$code" = 2 ] && [ ! -e "$2" ] && grep -qF "can't reuse $1" message || { cat message; exit 1; }
}

sweep --out first --jobs 1 > /dev/null
ln -s first link
for folder in first/ "$PWD/first" link; do expect_reuse "$folder" 3; done
expect_refusal first link/out
mkdir beside
expect_refusal first beside/../first/out

# A path that climbs out of a missing folder is denied, as it is without --reuse.
code=0
sweep --out missing/../first/out --reuse first 2> message || code=$?
[ "$code" = 2 ] && [ ! -e missing ] && [ ! -e first/out ] && grep -q 'is denied' message || exit 1
expect_refusal study.json out

# The earlier folder's own copy of the study will do, and --out may be deep in new folders.
(cd first; "$PROGRAM" study.json --simulator ../simulator --out ../new/deep --reuse . > /dev/null)
cmp first/runs.csv new/deep/runs.csv

# Zeros take the place of the first line break, and bytes that aren't UTF-8 spoil the last line.
cp -R first damaged
{
  sed -n 2p first/journal.jsonl | tr '\n' '\0'
  head -c 5000000 /dev/zero
  echo
  sed -n 4p first/journal.jsonl
  sed -n 6p first/journal.jsonl | tr 'U' '\377'
} > damaged/journal.jsonl
expect_reuse damaged 1

for name in journal.jsonl simulator.json summary.txt; do
  rm -r damaged
  cp -R first damaged
  rm "damaged/$name"
  mkfifo "damaged/$name"
  expect_refusal damaged out

  rm "damaged/$name"
  ln -s lost "damaged/$name"
  expect_refusal damaged out
done
