#!/bin/sh
# Combines three captures of a full-length tape, and expects the sessions of the original.
set -eu

if [ "$(df -Pk . | awk 'NR == 2 { print $4 }')" -lt 5000000 ]; then
  echo "it needs 5 GB of free disk" > "$SKIP_FILE"
  exit 0
fi

"$PROGRAM" sample --out in --seconds 7200
"$PROGRAM" combine in/capture-*.tape --out combined > /dev/null
"$PROGRAM" combine in/original.tape --out original > /dev/null
[ "$(cd combined && ls -- *.tape)" = "$(cd original && ls -- *.tape)" ]

# Between them, the sample's captures have all but a few hundred of the 216,000 frames.
lacking=$(($(cat original/*.tape | wc -c) - $(cat combined/*.tape | wc -c)))
frame_size=3108
[ "$lacking" -ge 0 ]
[ "$lacking" -lt $((500 * frame_size)) ]
