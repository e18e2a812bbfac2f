#!/bin/sh
# Tests the output and exit codes of the built program, with a real shell as its editor.
. "$(dirname "$0")/helpers.sh"

# Checks that the last command printed what README.md shows below the line that ends with this text.
expect_as_in_readme() {
  awk -v end="$1\$" '/^$/ { below = 0 } below { print substr($0, 5) } $0 ~ end { below = 1 }' \
    "$example/../README.md" > shown
  cat err out | diff shown -
}

# The example in README.md runs as it's shown.
copy_example cell
expect_exit 0 env VISUAL='echo prefer x -70..-40 >>' "$PROGRAM" --cell cell product cereal
expect_as_in_readme 'tmp/cell product cereal'
expect_exit 0 "$PROGRAM" --cell cell undo product cereal
expect_as_in_readme 'tmp/cell undo product cereal'

copy_example cell
expect_exit 0 "$PROGRAM" --cell cell rank
expect_text out 'bin-01: g1 -> g3'
expect_text out '2 of 3 scenes changed.'
expect_text err 'family blister-packs has no sheet, so no family rule applies to product aspirin'

# This editor first adds a rule that disagrees with the label's, and then mends it.
cat > editor <<'END'
if grep -q REFUSED "$1"; then
  cp "$1" reopened
  sed 's/-70[.][.]20/-70..-40/' reopened > "$1"
else
  echo 'prefer x -70..20' >> "$1"
fi
END
export EDITOR='sh editor'
expect_exit 0 "$PROGRAM" --cell cell --full family cartons
expect_text reopened '# shipping label  #! REFUSED: disagrees with line 4'
expect_text reopened 'prefer x -70..20  #! REFUSED: disagrees with line 2'
expect_text out 'bin-01: g3 -> g4'
test "$(tail -n 1 cell/rules/family/cartons.rules)" = 'prefer x -70..-40'

# An unchanged sheet gives the same ranking.
grep '^    ' out > ranking
export EDITOR=true
expect_exit 0 "$PROGRAM" --cell cell --full family cartons
expect_text out '0 of 3 scenes changed.'
grep '^    ' out | diff ranking -

# The first sheet of a cell creates its folders.
copy_example fresh
rm -r fresh/rules
export EDITOR='echo forbid >>'
(cd fresh && expect_exit 0 "$PROGRAM" product tea && expect_text out 'bin-03: g1 -> no usable grasp')

# An editor that never mends the sheet isn't reopened for ever.
export EDITOR='printf "forbid\nprefer\n" >'
expect_exit 1 "$PROGRAM" --cell cell product tea
test ! -s out
test ! -e cell/rules/product/tea.rules
expect_text cell/rules/drafts/product-tea-1.rules prefer

unset EDITOR
expect_exit 2 "$PROGRAM" --cell cell product tea
expect_text err 'set VISUAL or EDITOR'

# An undo needs no editor, and an even number of them at once leaves both texts where they were.
cp -R cell/rules settled
for _ in 1 2 3 4 5 6 7 8; do "$PROGRAM" --cell cell undo family cartons > /dev/null 2>> undone & done
wait
test "$(grep -cx 'grasp-rules: restored rules/family/cartons.rules' undone)" = 8
diff -r settled cell/rules

expect_exit 2 "$PROGRAM" rank
expect_text err 'products.json: no such file or folder'

expect_exit 0 "$PROGRAM" --help
expect_text out usage
expect_text out undo
