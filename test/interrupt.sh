#!/bin/sh
# Interrupts the built program after the editor has closed.
. "$(dirname "$0")/helpers.sh"
draft=cell/rules/drafts/family-cartons-1.rules

# Adds a line to the cartons' sheet, and sends the signal a moment after the editor has closed. Takes
# the signal's name, the exit code that a shell gives for it, and the line.
interrupt() {
  rm -rf cell/rules/drafts signaled
  cp cell/rules/family/cartons.rules before
  cat > editor <<END
echo '$3' >> "\$1"
(sleep 1; date +%s > signaled; kill -s $1 "\$(cat pid)") &
END
  expect_exit "$2" env --default-signal VISUAL='sh editor' sh -c 'echo $$ > pid; exec "$@"' sh \
    "$PROGRAM" --cell cell family cartons
  test $(($(date +%s) - $(cat signaled))) -le 4 || fail "$1 was slow to stop it"
  grep -qxF "$3" "$draft" || fail "$1 lost the line: $(cat err)"
  expect_text err "kept in ${draft#cell/}"
  cmp before cell/rules/family/cartons.rules
  test ! -s out
}

# A colleague's save has stalled.
copy_example cell
mkdir cell/rules/previous
exec 9< cell/rules/previous
flock 9
interrupt INT 130 'forbid y 1..234'
interrupt HUP 129 'forbid y 1..234'
exec 9<&-

# It would take about half a minute to refuse this family's sheet.
awk 'BEGIN {
  entry = "{\"family\": \"cartons\", \"extent_mm\": {\"x\": [0, 1000], \"y\": [-9, 9], \"z\": [-9, 0]}}"
  printf "{\"tea\": %s", entry > "cell/products.json"
  for (i = 0; i < 100000; i++) printf ", \"p%d\": %s", i, entry > "cell/products.json"
  print "}" > "cell/products.json"
  for (i = 0; i < 500; i++) print "forbid x min+" i "..min+" i ".5" > "cell/rules/family/cartons.rules"
}'
interrupt INT 130 forbd
