#!/bin/sh
# Tests the built program, $PROGRAM, on sheets that are linked. It runs in an empty folder.
set -eu
example=$(dirname "$0")/../example
top=$PWD

# A fresh cell in which tea has an extent, and cereal has none.
enter_cell() {
  cd "$top"
  rm -rf cell
  cp -R "$example" cell
  cd cell
  extent='{"x": [0, 100], "y": [-30, 30], "z": [-40, 0]}'
  sed "s/\"tea\": \"cartons\"/\"tea\": {\"family\": \"cartons\", \"extent_mm\": $extent}/" \
    "$example/products.json" > products.json
}

# Checks a command's exit code, and that its standard error has the text.
expect() {
  expected_code=$1
  text=$2
  shift 2
  code=0
  "$@" > "$top/out" 2> "$top/err" || code=$?
  if [ "$code" != "$expected_code" ] || ! grep -qF -- "$text" "$top/err"; then
    echo "$*: expected $expected_code and '$text', but got $code: $(cat "$top/err")"
    ls -lR rules
    exit 1
  fi
}

# A sheet's first save is checked for a link's product, however the link is spelled.
ln -s cell alias
export VISUAL='echo forbid x min..max >'
for folder in . "$top/cell/rules/product" "$top/alias/rules/product" ../product; do
  enter_cell
  ln -s "$folder/tea.rules" rules/product/cereal.rules
  expect 1 'product cereal has no extent in products.json' "$PROGRAM" product tea
  test ! -e rules/product/tea.rules || { echo "saved through $folder"; exit 1; }
done

# Neither of two hard-linked sheets is opened or undone, and only a backup doesn't count.
enter_cell
echo 'max-tilt 20' > rules/product/tea.rules
ln rules/product/tea.rules rules/product/cereal.rules
cp -R rules "$top/untouched"
export VISUAL='touch opened; echo forbid >>'
for undo in '' undo; do
  expect 2 rules/product/cereal.rules "$PROGRAM" $undo product tea
  expect 2 rules/product/tea.rules "$PROGRAM" $undo product cereal
done
diff -r "$top/untouched" rules
test ! -e opened

mv rules/product/cereal.rules "$top/backup"
expect 0 'saved rules/product/tea.rules' "$PROGRAM" product tea

export VISUAL='ln rules/product/tea.rules rules/product/cereal.rules; echo "# more" >>'
expect 2 rules/product/cereal.rules "$PROGRAM" product tea
test rules/product/tea.rules -ef rules/product/cereal.rules
grep -q '# more' rules/drafts/product-tea-1.rules
