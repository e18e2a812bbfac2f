#!/bin/sh
# Re-ranks half a million grasps in 1,000 scenes, with 500 rules on each of two sheets.
. "$(dirname "$0")/helpers.sh"

mkdir -p scenes rules/family rules/product
echo '{"tea": "cartons"}' > products.json
awk 'BEGIN {
  for (i = 0; i < 500; i++) {
    print "forbid x " i ".." i ".5" > "rules/family/cartons.rules"
    print "max-tilt " (i % 90) " x " i ".." (i + 1) > "rules/product/tea.rules"
  }
  for (scene = 0; scene < 1000; scene++) {
    file = "scenes/" scene ".json"
    printf "{\"items\": [{\"product\": \"tea\", \"pose\": {\"position_mm\": [0, 0, %d],", scene > file
    printf "\"rotation\": {\"x\": 0, \"y\": 0, \"z\": 0, \"w\": 1}}, \"grasps\": [" > file
    for (i = 0; i < 500; i++) {
      printf "%s{\"id\": \"g%d\", \"score\": %d, \"contact_mm\": [%d.%d, 0, 0], \"approach\": [0, 0, -1]}",
        i ? "," : "", i, i, i, i % 2 ? 25 : 75 > file
    }
    print "]}]}" > file
    close(file)
  }
}'

# The grasps with odd numbers are in the family's zones.
export EDITOR='echo prefer x 10..13 >>'
expect_exit 0 "$PROGRAM" --full product tea
test "$(grep -c ': g498 -> g12$' out)" = 1000
test "$(grep -c 'forbidden (family' out)" = 249000
test "$(tail -n 1 out)" = '1,000 of 1,000 scenes changed.'

# The family's 500 zones are now measured, for 200 sizes of carton among 2,000 products.
awk 'BEGIN {
  extent = "{\"family\": \"cartons\", \"extent_mm\": {\"x\": [0, %d], \"y\": [-9, 9], \"z\": [-9, 0]}}"
  printf "{\"tea\": " extent, 500 > "products.json"
  for (i = 1; i < 2000; i++) printf ", \"p%d\": " extent, i, 500 + i % 200 > "products.json"
  print "}" > "products.json"
  for (i = 0; i < 500; i++) print "forbid x max-" (500 - i) "..min+" i ".5" > "rules/family/cartons.rules"
}'

# Only the shortest cartons have room for those ranges.
expect_exit 1 "$PROGRAM" show tea
test "$(grep -c 'comes to .* for product p1$' err)" = 500

sed 's/max-[0-9]*[.][.]min+\([0-9]*\)/min+\1..min+\1/' rules/family/cartons.rules > mended
mv mended rules/family/cartons.rules
expect_exit 0 "$PROGRAM" --full show tea
test "$(head -n 1 out)" = 'tea: x 0..500 y -9..9 z -9..0; 500,000 grasps'
grep -qx 'family cartons, line 2: forbid x 1..1.5; holds 1,000, decides 1,000' out
grep -qx 'family cartons, line 12: forbid x 11..11.5; holds 1,000, decides 0' out
test "$(grep -c 'forbidden (family' out)" = 249000

# An undo takes back the edit at the top.
expect_exit 0 "$PROGRAM" --full undo product tea
test "$(grep -c ': g12 -> g498$' out)" = 1000
test "$(grep -c 'forbidden (family' out)" = 250000
