#!/bin/sh
# Tests the built program on sheets, copies and folders that are links.
. "$(dirname "$0")/helpers.sh"
top=$PWD

# A fresh cell in which tea has an extent, and cereal has none.
enter_cell() {
  cd "$top"
  copy_example cell
  cd cell
  extent='{"x": [0, 100], "y": [-30, 30], "z": [-40, 0]}'
  sed "s/\"tea\": \"cartons\"/\"tea\": {\"family\": \"cartons\", \"extent_mm\": $extent}/" \
    "$example/products.json" > products.json
}

# A sheet's first save is checked for a link's product, however the link is spelled.
ln -s cell alias
export VISUAL='echo forbid x min..max >'
for folder in . "$top/cell/rules/product" "$top/alias/rules/product" ../product; do
  enter_cell
  ln -s "$folder/tea.rules" rules/product/cereal.rules
  expect_exit 1 "$PROGRAM" product tea
  expect_text err 'product cereal has no extent in products.json'
  test ! -e rules/product/tea.rules || fail "saved through $folder"
done

# Neither of two hard-linked sheets is opened or undone, and only a backup doesn't count.
enter_cell
echo 'max-tilt 20' > rules/product/tea.rules
ln rules/product/tea.rules rules/product/cereal.rules
cp -R rules "$top/untouched"
export VISUAL='touch opened; echo forbid >>'
for undo in '' undo; do
  expect_exit 2 "$PROGRAM" $undo product tea
  expect_text err rules/product/cereal.rules
  expect_exit 2 "$PROGRAM" $undo product cereal
  expect_text err rules/product/tea.rules
done
diff -r "$top/untouched" rules
test ! -e opened

mv rules/product/cereal.rules "$top/backup"
expect_exit 0 "$PROGRAM" product tea
expect_text err 'saved rules/product/tea.rules'

export VISUAL='ln rules/product/tea.rules rules/product/cereal.rules; echo "# more" >>'
expect_exit 2 "$PROGRAM" product tea
expect_text err rules/product/cereal.rules
test rules/product/tea.rules -ef rules/product/cereal.rules
grep -q '# more' rules/drafts/product-tea-1.rules
