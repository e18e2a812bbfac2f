#!/bin/sh
# Tests the output and exit codes of the built program, with a real shell as its editor.
. "$(dirname "$0")/helpers.sh"

copy_example cell

expect_exit 0 "$PROGRAM" --cell cell rank
expect_text out 'bin-01: g1 -> g3'
expect_text out '2 of 3 scenes changed.'
expect_text err 'family blister-packs has no sheet, so no family rule applies to product aspirin'

# This editor first adds a rule that disagrees with the label's, and then mends it.
cat > editor <<'END'
if grep -q REFUSED "$1"; then
  cp "$1" reopened
  sed 's/-70[.][.]20/-70..-40/' reopened > "$1"
else
  echo 'prefer x -70..20' >> "$1"
fi
END
export EDITOR='sh editor'
expect_exit 0 "$PROGRAM" --cell cell --full family cartons
expect_text reopened '# shipping label  #! REFUSED: disagrees with line 4'
expect_text reopened 'prefer x -70..20  #! REFUSED: disagrees with line 2'
expect_text out 'bin-01: g3 -> g4'
test "$(tail -n 1 cell/rules/family/cartons.rules)" = 'prefer x -70..-40'

# An unchanged sheet gives the same ranking.
grep '^    ' out > ranking
export EDITOR=true
expect_exit 0 "$PROGRAM" --cell cell --full family cartons
expect_text out '0 of 3 scenes changed.'
grep '^    ' out | diff ranking -

# The first sheet of a cell creates its folders, and the scenes may be a link to another place.
mkdir fresh
cp cell/products.json fresh
ln -s ../cell/scenes fresh/scenes
export EDITOR='echo forbid >>'
(cd fresh && expect_exit 0 "$PROGRAM" product tea && expect_text out 'bin-03: g1 -> no usable grasp')

# Whichever name on the way to a sheet is a broken link, no command takes it for having no rules.
export EDITOR='touch opened; true'
for sheet in family/cartons product/aspirin; do
  for link in rules "rules/${sheet%/*}" "rules/$sheet.rules"; do
    copy_example unmounted
    rm -r "unmounted/$link"
    ln -s gone "unmounted/$link"

    expect_exit 2 "$PROGRAM" --cell unmounted rank
    test ! -s out
    case $link in
      rules) expect_text err "rules/product: it's behind a broken link" ;;
      *.rules) expect_text err "$link: no such file or folder" ;;
      *) expect_text err "$link: it's behind a broken link" ;;
    esac

    expect_exit 2 "$PROGRAM" --cell unmounted "${sheet%/*}" "${sheet#*/}"
    test ! -e opened
    test ! -s out
    expect_text err "rules/$sheet.rules: it's behind a broken link"
  done
done

# Two products share a sheet, so editing it changes the scenes of both.
copy_example linked
touch linked/rules/product/tea.rules
ln -s tea.rules linked/rules/product/cereal.rules
export EDITOR='echo forbid >>'
expect_exit 0 "$PROGRAM" --cell linked product tea
expect_text out 'bin-01: g3 -> no usable grasp'

# A report has a line for each scene, such as "bin-01: g1 -> g3" or "bin-02: g2, unchanged". These
# print the top choices before and after, as in "bin-01: g1", from the report in the file out.
old_choices() { sed -n 's/, unchanged$//; s/ -> .*//; /^bin-/p' out; }
new_choices() { sed -n 's/, unchanged$//; s/: .* -> /: /; /^bin-/p' out; }

# However sheets are linked, an edit is compared with the top choices that rank gave before it, and
# its undo gives them back.
for link in \
  'ln -s tea.rules product/cereal.rules' \
  'ln -s tea.rules product/middle; ln -s middle product/cereal.rules' \
  'ln product/tea.rules ../backup; ln -s tea.rules product/cereal.rules' \
  'mv family/* product; rmdir family; ln -s product family; ln -s tea.rules family/blister-packs.rules'
do
  copy_example linked
  (cd linked/rules && echo 'max-tilt 20' > product/tea.rules && eval "$link")
  expect_exit 0 "$PROGRAM" --cell linked rank
  new_choices > before
  expect_exit 0 "$PROGRAM" --cell linked product tea
  old_choices | diff before -
  test "$(wc -l < before)" = 3
  new_choices > edited
  expect_exit 0 "$PROGRAM" --cell linked undo product tea
  old_choices | diff edited -
  new_choices | diff before -
done

# An undo doesn't write through a link to another sheet or copy.
for link in product/cereal.rules:tea.rules previous/product-cereal.rules:product-tea.rules; do
  rm -rf untouched
  copy_example linked
  expect_exit 0 "$PROGRAM" --cell linked product tea
  expect_exit 0 "$PROGRAM" --cell linked product cereal
  echo 'max-tilt 20' > linked/rules/previous/product-tea.rules
  ln -sf "${link#*:}" "linked/rules/${link%:*}"
  cp -RP linked untouched
  expect_exit 2 "$PROGRAM" --cell linked undo product cereal
  diff -r untouched linked
  test -L "linked/rules/${link%:*}"
done

# Copies on a disk that isn't mounted don't pass for having none.
rm -r linked/rules/previous
ln -s gone linked/rules/previous
expect_exit 2 "$PROGRAM" --cell linked undo product tea
expect_text err "rules/previous/product-tea.rules: it's behind a broken link"

# An edit has to suit the products of a sheet that's a link to it, even before its first save.
sized() {
  echo "{\"family\": \"cartons\", \"extent_mm\": {\"x\": [$1], \"y\": [-50, 50], \"z\": [-60, 0]}}"
}

export EDITOR='echo forbid x min+60..max-60 >'
for saved in 'touch' 'rm -f'; do
  copy_example linked
  ln -s tea.rules linked/rules/product/cereal.rules
  $saved linked/rules/product/tea.rules
  echo "{\"tea\": $(sized '0, 200'), \"cereal\": $(sized '0, 100'), \"aspirin\": null}" > linked/products.json
  expect_exit 1 "$PROGRAM" --cell linked product tea
  expect_text err 'tea.rules:1: the range min+60..max-60 comes to 60..40 for product cereal'
  test ! -s linked/rules/product/tea.rules

  # So has an undo.
  mkdir linked/rules/previous
  cp linked/rules/drafts/product-tea-1.rules linked/rules/previous/product-tea.rules
  expect_exit 1 "$PROGRAM" --cell linked undo product tea
  expect_text err 'product-tea.rules:1: the range min+60..max-60 comes to 60..40 for product cereal'
  test ! -s linked/rules/product/tea.rules
done

# Each of them gets the sheet on its own extent, before an edit as well as after it.
echo "{\"tea\": $(sized '0, 200'), \"cereal\": $(sized '-80, 80'), \"aspirin\": null}" > linked/products.json
expect_exit 0 "$PROGRAM" --cell linked product tea
expect_exit 0 "$PROGRAM" --cell linked product tea
expect_text out '0 of 3 scenes changed.'
expect_exit 0 "$PROGRAM" --cell linked show cereal
expect_text out 'product cereal, line 1: forbid x -20..20;'

# A sheet's link can't lead out of its own folder.
copy_example linked
ln -sf ../product/aspirin.rules linked/rules/family/cartons.rules
expect_exit 2 "$PROGRAM" --cell linked rank
expect_text err 'cartons.rules: access is denied'
test ! -s out

# That doesn't keep another sheet from being saved.
export EDITOR='echo forbid >'
expect_exit 2 "$PROGRAM" --cell linked product tea
expect_text err 'saved rules/product/tea.rules'

# Links and odd names get their warnings and no others, and change nothing in the report.
copy_example cluttered
touch cluttered/rules/family/blister-packs.rules
expect_exit 0 "$PROGRAM" --cell cluttered rank
test ! -s err
mv out tidy
ln -s "$PWD/tidy" cluttered/scenes/bin-01.png
ln -s loop.ply cluttered/scenes/loop.ply
ln -s "$PWD/cell/scenes" cluttered/scenes/monday
ln -s gone cluttered/rules/family/old
touch "cluttered/rules/$(printf 'two\nlines')"
expect_exit 0 "$PROGRAM" --cell cluttered rank
diff tidy out
printf '%s\n' rules/family/old 'rules/two\x0alines' scenes/monday > named
sed "s/^grasp-rules: warning: //; s/ isn't read; .*//" err | diff named -

# An editor that never mends the sheet isn't reopened for ever.
export EDITOR='printf "forbid\nprefer\n" >'
expect_exit 1 "$PROGRAM" --cell cell product tea
test ! -s out
test ! -e cell/rules/product/tea.rules
expect_text cell/rules/drafts/product-tea-1.rules prefer

unset EDITOR
expect_exit 2 "$PROGRAM" --cell cell product tea
expect_text err 'set VISUAL or EDITOR'

# An undo needs no editor, and an even number of them at once leaves both texts where they were.
cp -R cell/rules settled
for _ in 1 2 3 4 5 6 7 8; do "$PROGRAM" --cell cell undo family cartons > /dev/null 2>> undone & done
wait
test "$(grep -cx 'grasp-rules: restored rules/family/cartons.rules' undone)" = 8
diff -r settled cell/rules

expect_exit 2 "$PROGRAM" rank
expect_text err 'products.json: no such file or folder'

expect_exit 0 "$PROGRAM" --help
expect_text out usage
expect_text out undo
