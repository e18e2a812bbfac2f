#!/bin/sh
# Re-ranks half a million grasps in 1,000 scenes, with 500 rules on each of two sheets.
set -eu

mkdir -p scenes rules/family rules/product
echo '{"tea": "cartons"}' > products.json
awk 'BEGIN {
  for (i = 0; i < 500; i++) {
    print "forbid x " i ".." i ".5" > "rules/family/cartons.rules"
    print "max-tilt " (i % 90) " x " i ".." (i + 1) > "rules/product/tea.rules"
  }
  for (scene = 0; scene < 1000; scene++) {
    file = "scenes/" scene ".json"
    printf "{\"items\": [{\"product\": \"tea\", \"pose\": {\"position_mm\": [0, 0, %d],", scene > file
    printf "\"rotation\": {\"x\": 0, \"y\": 0, \"z\": 0, \"w\": 1}}, \"grasps\": [" > file
    for (i = 0; i < 500; i++) {
      printf "%s{\"id\": \"g%d\", \"score\": %d, \"contact_mm\": [%d.%d, 0, 0], \"approach\": [0, 0, -1]}",
        i ? "," : "", i, i, i, i % 2 ? 25 : 75 > file
    }
    print "]}]}" > file
    close(file)
  }
}'

# The grasps with odd numbers are in the family's zones.
unset VISUAL
EDITOR='echo prefer x 10..13 >>' "$PROGRAM" --full product tea > out
test "$(grep -c ': g498 -> g12$' out)" = 1000
test "$(grep -c 'forbidden (family' out)" = 249000
test "$(tail -n 1 out)" = '1,000 of 1,000 scenes changed.'
