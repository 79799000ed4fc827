#!/bin/sh
# Follows a thin band of failed runs through the example, and then repeats that with --reuse, which
# should take a few seconds. The first sweep takes a minute, so run this by hand:
#
#     stet build && PROGRAM=tmp/main slow/thin_band.sh
set -eu

work=$(mktemp -d)
trap 'rm -r "$work"' EXIT

# The simulator fails if the car stops within 5 mm of the van.
sed 's/if (rest > van) {/if (rest > van - 0.005 \&\& rest < van + 0.005) exit 3; &/' \
  "$(dirname "$0")/../example/simulator" > "$work/simulator"
chmod +x "$work/simulator"

cat > "$work/study.json" <<'END'
{
  "speed": {"from": 40, "to": 120, "coarse_step": 16, "fine_step": 0.01},
  "grip": {"from": 0.5, "to": 0.9, "coarse_step": 0.2, "fine_step": 0.0001},
  "reaction": {"from": 1, "to": 1, "coarse_step": 1, "fine_step": 1},
  "evidence": [{"name": "skid_m", "measured": 22, "tolerance": 0.5}],
  "budget": 200000, "timeout_seconds": 10
}
END

sweep() { "$PROGRAM" "$work/study.json" --simulator "$work/simulator" --jobs 8 "$@"; }

sweep --out "$work/first" > /dev/null
started=$(date +%s)
sweep --out "$work/again" --reuse "$work/first" > "$work/summary"
seconds=$(($(date +%s) - started))

[ "$(tail -n 1 "$work/summary")" = 'Reused from earlier sweeps: 60669 of 63262 runs' ]
for name in runs matches resolved unresolved; do cmp "$work/first/$name.csv" "$work/again/$name.csv"; done
echo "Repeating the sweep took $seconds s."
[ "$seconds" -le 15 ]
