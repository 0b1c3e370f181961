#!/bin/sh
# Checks what the built demo prints for a scene, and for one that it doesn't have.
set -eu
work=$(mktemp -d)
trap 'rm -rf "$work"' EXIT
stet build demo/main.stet -o "$work/demo"

"$work/demo" beach "$work/beach.svg" > "$work/printed"
head -n 3 "$work/printed" > "$work/start"
diff - "$work/start" <<END
step 500: 24828 on the map + 172 blown away = 25000 supplied
  fence 0 holds 1002 slabs
  fence 1 holds 263 slabs
END
grep -q '</svg>' "$work/beach.svg"

status=0
"$work/demo" glacier "$work/glacier.svg" 2> "$work/usage" || status=$?
test "$status" -eq 2
grep -q 'usage: demo SCENE PICTURE.svg' "$work/usage"
