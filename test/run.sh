#!/bin/sh
# Cuts a sheet on a real file system with the built program, $PROGRAM. It runs in an empty folder.
set -eu

fail() { echo "$*"; exit 1; }
inode() { stat -c %i "$1"; }
cutsheet() { "$PROGRAM" --layout layout.json --from sheets --into panels "$@"; }

cat > layout.json <<'END'
{"width": 100, "height": 60, "panels": [
  {"name": "A", "x": 0, "y": 0, "width": 49, "height": 50},
  {"name": "B", "x": 51, "y": 0, "width": 49, "height": 50}]}
END

mkdir -p sheets/G1/검사 sheets/G1/empty panels
echo '{"width": 100, "height": 60}' > sheets/G1/glass.json
echo '{"rotation": 90, "flipped": false}' > sheets/G1/검사/station.json
printf 'picture,x,y,width,height\n긁힘.png,54,45,1,10\n' > sheets/G1/검사/defects.csv
echo scratch > sheets/G1/검사/긁힘.png
picture=$(inode sheets/G1/검사/긁힘.png)

# An older station names its read-only log in EUC-KR, which isn't valid UTF-8.
log=$(printf '\261\342\267\317.log')
echo washed > "sheets/G1/$log"
chmod 440 "sheets/G1/$log"
record=$(inode "sheets/G1/$log")

expect_refusal() {
  code=0
  cutsheet G1 2> err || code=$?
  [ "$code" = 1 ] && grep -qF "$1" err || fail "expected '$1', but got $code: $(cat err)"
  [ -z "$(ls -A panels)" ] || fail "a refused cut left something behind"
}

(exec 3>> sheets/G1/검사/defects.csv; expect_refusal 'open for writing')
(exec 3< sheets/G1; flock --shared 3; expect_refusal 'has it locked')

cutsheet G1 > out
for panel in panels/G1/G1-A panels/G1/G1-B; do
  [ "$(inode "$panel/검사/긁힘.png")" = "$picture" ] || fail "$panel has a copy of the picture"
  [ "$(stat -c '%i %a' "$panel/$log")" = "$record 440" ] || fail "$panel's record has changed"
  [ -d "$panel/empty" ] || fail "$panel lacks the empty folder"
done

[ ! -e sheets/G1 ] || fail "the sheet wasn't retired"
[ "$(stat -c %h "panels/G1/offcuts/$log")" = 3 ] || fail "the record should have three names"

# Each new folder and table is as private as its original, and the umask still applies.
rm -rf panels
mkdir -p sheets/G1/tft/aoi
echo '{"width": 100, "height": 60}' > sheets/G1/glass.json
echo '{"rotation": 0, "flipped": false}' > sheets/G1/tft/aoi/station.json
echo 'picture,x,y,width,height' > sheets/G1/tft/aoi/defects.csv
chmod 750 sheets/G1
chmod 700 sheets/G1/tft
chmod 777 sheets/G1/tft/aoi sheets/G1/tft/aoi/station.json
chmod 400 sheets/G1/tft/aoi/defects.csv
(umask 022; cutsheet G1 > out)

expect_mode() {
  mode=$1
  shift
  for path; do
    [ "$(stat -c %a "$path")" = "$mode" ] || fail "$path is $(stat -c %a "$path") and not $mode"
  done
}

expect_mode 750 panels/G1 panels/G1/* panels/G1/*/cut-from panels/G1/*/cut-from/G1
expect_mode 700 panels/G1/*/tft panels/G1/*/cut-from/G1/tft
expect_mode 755 panels panels/G1/*/tft/aoi panels/G1/*/cut-from/G1/tft/aoi
expect_mode 644 panels/G1/*/tft/aoi/station.json
expect_mode 600 panels/G1/*/tft/aoi/defects.csv

# A sheet's own name has to be UTF-8, but the folders around it don't. This is 기판 in CP949.
cp949=$(printf '\261\342\306\307')
mkdir -p "$cp949/sheets/$cp949"
echo '{"width": 100, "height": 60}' > "$cp949/sheets/$cp949/glass.json"
cut_there() { "$PROGRAM" --layout layout.json --from "$cp949/sheets" --into "$cp949/panels" "$@"; }

for flag in --dry-run ''; do
  code=0
  cut_there $flag "$cp949" > out 2> err || code=$?
  [ "$code" = 2 ] && grep -qF 'has to be UTF-8' err || fail "a name in CP949 gave $code: $(cat err)"
  [ ! -s out ] && [ ! -e "$cp949/panels" ] || fail "a name in CP949 was refused too late"
done

mv "$cp949/sheets/$cp949" "$cp949/sheets/기판"
cut_there 기판 > out
[ "$(cut -d: -f1 out)" = "$(cd "$cp949/panels" && LC_ALL=C ls -d 기판/기판-* && ls -d 기판/offcuts)" ] ||
  fail "the output doesn't name the folders: $(cat out)"
