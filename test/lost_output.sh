#!/bin/sh
# If the recommendation can't be written, the command has to say so and exit with 3.
if [ ! -w /dev/full ]; then
  echo "there's no /dev/full to write to" > "$SKIP_FILE"
  exit 0
fi

echo '{"type":"Polygon","coordinates":[[[0,0],[4,0],[0,3]]]}' | "$PROGRAM" > /dev/full 2> errors
code=$?
cat errors
[ "$code" -eq 3 ] && grep -q "^choose-projection: the output is incomplete" errors
