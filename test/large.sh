#!/bin/sh
# Cuts a 2.5 x 2.2 m sheet with 20 inspections into 300 panels, and kills the first two tries.
# Every third station writes its table in millimeters, from the center of the glass.
# Two of the panels are broken.
set -eu

per_inspection=${PICTURES_PER_INSPECTION:-1500}

fail() { echo "$*"; exit 1; }
inodes() { find "$1" -type f -printf '%i\n' | sort -u; }

awk 'BEGIN {
  printf "{\"width\": 2500000, \"height\": 2200000, \"panels\": ["
  for (n = 0; n < 300; n++) {
    printf "%s{\"name\": \"%d\", \"x\": %d, \"y\": %d, \"width\": 120000, \"height\": 140000}",
      n ? "," : "", n, n % 20 * 125000, int(n / 20) * 145000
  }
  print "]}"
}' > layout.json

mkdir -p sheets/G1
echo '{"width": 2500000, "height": 2200000}' > sheets/G1/glass.json
for n in $(seq 20); do
  mkdir "sheets/G1/aoi-$n"
  (
    cd "sheets/G1/aoi-$n"
    format=
    [ $((n % 3)) != 0 ] || format=', "table_format": {"scale": 1000, "origin": "center"}'
    echo "{\"rotation\": $((n % 4 * 90)), \"flipped\": true$format}" > station.json
    touch recipe.txt overview.png station.log
    seq -f '%.0f.png' "$per_inspection" | xargs touch
    awk -v seed="$n" -v count="$per_inspection" -v format="$format" 'BEGIN {
      srand(seed)
      print "picture,x,y,width,height"
      for (i = 1; i <= count; i++) {
        x = rand() * 2200000; y = rand() * 2200000; width = 1 + rand() * 9000
        if (format) {
          printf "%d.png,%.6f,%.6f,%.6f,0.05\n", i, x / 1000 - 1100, y / 1000 - 1100, width / 1000
        } else {
          printf "%d.png,%d,%d,%d,%d\n", i, x, y, width, 50
        }
      }
    }' > defects.csv
  )
done

inodes sheets > before

options='--share overview.png --layout layout.json --from sheets --into panels'
broken='--broken G1/G1-7 --broken G1/G1-150'

# Starts a cut, and kills it as soon as this test passes.
kill_when() {
  "$PROGRAM" $options $broken G1 > out &
  timeout 120 sh -c "until [ $1 ]; do sleep 0.01; done" || fail "it never came to $1"
  kill -9 $! 2> /dev/null || true  # On a fast disk it may have finished.
  wait $! 2> /dev/null || true
}

kill_when '-e panels/.G1.draft/G1-5 -o -e panels/G1'
kill_when '! -e sheets/G1/glass.json'
"$PROGRAM" $options $broken G1 > out

inodes panels > after
[ -z "$(comm -23 before after)" ] || fail "a file was lost"
[ -z "$(ls -A sheets)" ] || fail "the sheet wasn't retired"
[ "$(ls -A panels)" = G1 ] || fail "a draft was left behind"
[ "$(stat -c %h panels/G1/G1-299/aoi-20/recipe.txt)" = 299 ] || fail "a record isn't shared by all"
[ ! -e panels/G1/G1-7 ] && [ ! -e panels/G1/G1-150 ] || fail "a broken panel has a folder"
