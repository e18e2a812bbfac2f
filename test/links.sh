#!/bin/sh
# Tests the built program, $PROGRAM, on sheets that are linked. It runs in an empty folder.
set -eu
example=$(dirname "$0")/../example
top=$PWD

# A fresh cell in which tea has an extent, and cereal has none.
enter_cell() {
  cd "$top"
  rm -rf cell
  cp -R "$example" cell
  cd cell
  extent='{"x": [0, 100], "y": [-30, 30], "z": [-40, 0]}'
  sed "s/\"tea\": \"cartons\"/\"tea\": {\"family\": \"cartons\", \"extent_mm\": $extent}/" \
    "$example/products.json" > products.json
}

# Checks a command's exit code, and that its standard error has the text.
expect() {
  expected_code=$1
  text=$2
  shift 2
  code=0
  "$@" > "$top/out" 2> "$top/err" || code=$?
  if [ "$code" != "$expected_code" ] || ! grep -qF -- "$text" "$top/err"; then
    echo "$*: expected $expected_code and '$text', but got $code: $(cat "$top/err")"
    ls -lR rules
    exit 1
  fi
}

# A sheet's first save is checked for a link's product, however the link is spelled.
ln -s cell alias
export VISUAL='echo forbid x min..max >'
for folder in . "$top/cell/rules/product" "$top/alias/rules/product" ../product; do
  enter_cell
  ln -s "$folder/tea.rules" rules/product/cereal.rules
  expect 1 'product cereal has no extent in products.json' "$PROGRAM" product tea
  test ! -e rules/product/tea.rules || { echo "saved through $folder"; exit 1; }
done
