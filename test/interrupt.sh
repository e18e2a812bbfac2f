#!/bin/sh
# Interrupts the built program, $PROGRAM, after the editor has closed. It runs in an empty folder.
set -eu
example=$(dirname "$0")/../example
draft=cell/rules/drafts/family-cartons-1.rules

fail() {
  echo "$1: $(cat err)"
  exit 1
}

# Adds a line to the cartons' sheet, and sends the signal a moment after the editor has closed.
interrupt() {
  rm -rf cell/rules/drafts signaled
  cp cell/rules/family/cartons.rules before
  cat > editor <<END
echo '$2' >> "\$1"
(sleep 1; date +%s > signaled; kill -s $1 "\$(cat pid)") &
END
  code=0
  VISUAL='sh editor' env --default-signal sh -c 'echo $$ > pid; exec "$@"' sh \
    "$PROGRAM" --cell cell family cartons > out 2> err || code=$?
  test $(($(date +%s) - $(cat signaled))) -le 4 || fail "$1 was slow to stop it"
  test "$code" -gt 128 || fail "$1 ended it with $code"
  grep -qxF "$2" "$draft" || fail "$1 lost the line"
  grep -qF "kept in ${draft#cell/}" err || fail "$1 didn't say where the line is"
  cmp before cell/rules/family/cartons.rules
  test ! -s out
}

# A colleague's save has stalled.
cp -R "$example" cell
mkdir cell/rules/previous
exec 9< cell/rules/previous
flock 9
for signal in INT HUP; do interrupt $signal 'forbid y 1..234'; done
exec 9<&-

# It would take about half a minute to refuse this family's sheet.
awk 'BEGIN {
  entry = "{\"family\": \"cartons\", \"extent_mm\": {\"x\": [0, 1000], \"y\": [-9, 9], \"z\": [-9, 0]}}"
  printf "{\"tea\": %s", entry > "cell/products.json"
  for (i = 0; i < 100000; i++) printf ", \"p%d\": %s", i, entry > "cell/products.json"
  print "}" > "cell/products.json"
  for (i = 0; i < 500; i++) print "forbid x min+" i "..min+" i ".5" > "cell/rules/family/cartons.rules"
}'
interrupt INT forbd
