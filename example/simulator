#!/bin/sh
# A toy simulator: simulator SPEED GRIP REACTION, in km/h, as a friction coefficient and in seconds.
# A driver sees a van 40 m ahead, reacts, and skids. If the car reaches the van, it loses half of its
# speed in the crash and slides on. skid_m is the mark up to the van, and rest_m is where it stops.
LC_ALL=C exec awk -v kmh="$1" -v grip="$2" -v reaction="$3" 'BEGIN {
  van = 40
  speed = kmh / 3.6
  braking = 2 * grip * 9.81
  unbraked = speed * reaction
  if (unbraked > van) unbraked = van
  skid = speed * speed / braking
  rest = unbraked + skid
  if (rest > van) {
    skid = van - unbraked
    rest = van + (speed * speed - braking * skid) / 4 / braking
  }
  printf "{\"skid_m\": %.3f, \"rest_m\": %.3f}\n", skid, rest
}'
