#!/bin/sh
# Cuts a sheet on a real file system without some permission, and then again with it.
set -eu

fail() { echo "$*"; exit 1; }
inodes() { find "$@" -type f -printf '%i\n' | sort -u; }
listing() { find "$1" -printf '%p %i\n' | sort; }

# Modes only apply to root once it has given up its capabilities.
limited() {
  if [ "$(id -u)" = 0 ]; then setpriv --bounding-set=-all --inh-caps=-all "$@"; else "$@"; fi
}

mkdir -m 555 probe
if ! limited true || limited touch probe/file 2> /dev/null; then
  echo "modes can't be made to apply here" > "$SKIP_FILE"
  exit 0
fi

cat > layout.json <<'END'
{"width": 100, "height": 60, "panels": [{"name": "A", "x": 0, "y": 0, "width": 49, "height": 50}]}
END

cutsheet() { limited "$PROGRAM" --layout layout.json --from sheets --into panels G1 > out 2> err; }

new_sheet() {
  rm -rf sheets panels
  mkdir -p sheets/G1/aoi panels
  echo '{"width": 100, "height": 60}' > sheets/G1/glass.json
  echo '{"rotation": 0, "flipped": false}' > sheets/G1/aoi/station.json
  printf 'picture,x,y,width,height\ndust.png,1,1,1,1\nchip.png,90,1,1,1\n' > sheets/G1/aoi/defects.csv
  for name in aoi/dust.png aoi/chip.png route.log; do echo "$name" > "sheets/G1/$name"; done
  inodes sheets > before
  listing sheets > whole
}

# Gives the path $1 the mode $2. The cut has to fail, and leave the sheet as it was.
check() {
  new_sheet
  mode=$(stat -c %a "$1")
  chmod "$2" "$1"
  code=0
  cutsheet || code=$?
  chmod "$mode" "$1"
  [ "$code" = 1 ] && grep -q 'access is denied' err || fail "$1 with mode $2 gave $code: $(cat err)"

  listing sheets | cmp -s whole - || fail "$1: the sheet has changed"
  [ -z "$(ls -A panels)" ] || fail "$1: a refused cut left something behind"

  cutsheet || fail "$1: the second run failed: $(cat err)"
  [ -z "$(inodes panels/G1 | comm -23 before -)" ] || fail "$1: a file was lost"
  [ -z "$(ls -A sheets)" ] && [ "$(ls -A panels)" = G1 ] || fail "$1: the cut wasn't finished"
}

check panels 555
check sheets/G1/aoi 311
check sheets/G1/aoi 644
check sheets/G1/aoi/defects.csv 200
check sheets/G1/aoi 555
check sheets/G1 555
check sheets 555

# A picture is only linked, so it doesn't have to be readable.
new_sheet
chmod 200 sheets/G1/aoi/dust.png
cutsheet || fail "an unreadable picture stopped the cut: $(cat err)"
[ "$(stat -c %a panels/G1/G1-A/aoi/dust.png)" = 200 ] || fail "the picture's mode has changed"
