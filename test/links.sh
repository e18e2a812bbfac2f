#!/bin/sh
# Tests the built program on sheets, copies and folders that are links.
. "$(dirname "$0")/helpers.sh"

# A report has a line for each scene, such as "bin-01: g1 -> g3" or "bin-02: g2, unchanged". These
# print the top choices before and after, as in "bin-01: g1", from the report in the file out.
old_choices() { sed -n 's/, unchanged$//; s/ -> .*//; /^bin-/p' out; }
new_choices() { sed -n 's/, unchanged$//; s/: .* -> /: /; /^bin-/p' out; }

# Prints the path that each warning in the file err is about.
warned_paths() { sed "s/^grasp-rules: warning: //; s/ isn't read; .*//" err; }

# The entry in products.json of a carton that reaches this far along x.
sized() {
  echo "{\"family\": \"cartons\", \"extent_mm\": {\"x\": [$1], \"y\": [-50, 50], \"z\": [-60, 0]}}"
}

# Takes the entries of the tea and the cereal.
write_products() {
  echo "{\"tea\": $1, \"cereal\": $2, \"aspirin\": null}" > cell/products.json
}

# Two products share a sheet, so editing it changes the scenes of both.
copy_example cell
touch cell/rules/product/tea.rules
ln -s tea.rules cell/rules/product/cereal.rules
export EDITOR='echo forbid >>'
expect_exit 0 "$PROGRAM" --cell cell product tea
expect_text out 'bin-01: g3 -> no usable grasp'

# However sheets are linked, an edit is compared with the top choices that rank gave before it, and
# its undo gives them back.
for link in \
  'ln -s tea.rules product/cereal.rules' \
  'ln -s tea.rules product/middle; ln -s middle product/cereal.rules' \
  'ln product/tea.rules ../backup; ln -s tea.rules product/cereal.rules' \
  'mv family/* product; rmdir family; ln -s product family; ln -s tea.rules family/blister-packs.rules'
do
  copy_example cell
  (cd cell/rules && echo 'max-tilt 20' > product/tea.rules && eval "$link")
  expect_exit 0 "$PROGRAM" --cell cell rank
  new_choices > before
  expect_exit 0 "$PROGRAM" --cell cell product tea
  old_choices | diff before -
  test "$(wc -l < before)" = 3
  new_choices > edited
  expect_exit 0 "$PROGRAM" --cell cell undo product tea
  old_choices | diff edited -
  new_choices | diff before -
done

# An undo doesn't write through a link to another sheet or copy.
for link in product/cereal.rules:tea.rules previous/product-cereal.rules:product-tea.rules; do
  rm -rf untouched
  copy_example cell
  expect_exit 0 "$PROGRAM" --cell cell product tea
  expect_exit 0 "$PROGRAM" --cell cell product cereal
  echo 'max-tilt 20' > cell/rules/previous/product-tea.rules
  ln -sf "${link#*:}" "cell/rules/${link%:*}"
  cp -RP cell untouched
  expect_exit 2 "$PROGRAM" --cell cell undo product cereal
  diff -r untouched cell
  test -L "cell/rules/${link%:*}"
done

# An edit has to suit the products of a sheet that's a link to it, even before its first save.
export EDITOR='echo forbid x min+60..max-60 >'
for saved in 'touch' 'rm -f'; do
  copy_example cell
  ln -s tea.rules cell/rules/product/cereal.rules
  $saved cell/rules/product/tea.rules
  write_products "$(sized '0, 200')" "$(sized '0, 100')"
  expect_exit 1 "$PROGRAM" --cell cell product tea
  expect_text err 'tea.rules:1: the range min+60..max-60 comes to 60..40 for product cereal'
  test ! -s cell/rules/product/tea.rules

  # So does an undo.
  mkdir cell/rules/previous
  cp cell/rules/drafts/product-tea-1.rules cell/rules/previous/product-tea.rules
  expect_exit 1 "$PROGRAM" --cell cell undo product tea
  expect_text err 'product-tea.rules:1: the range min+60..max-60 comes to 60..40 for product cereal'
  test ! -s cell/rules/product/tea.rules
done

# Each of them gets the sheet on its own extent, before an edit as well as after it.
write_products "$(sized '0, 200')" "$(sized '-80, 80')"
expect_exit 0 "$PROGRAM" --cell cell product tea
expect_exit 0 "$PROGRAM" --cell cell product tea
expect_text out '0 of 3 scenes changed.'
expect_exit 0 "$PROGRAM" --cell cell show cereal
expect_text out 'product cereal, line 1: forbid x -20..20;'

# A sheet's first save is checked for a link's product, however the link is spelled.
ln -s cell alias
export EDITOR='echo forbid x min..max >'
for folder in . "$PWD/cell/rules/product" "$PWD/alias/rules/product" ../product; do
  copy_example cell
  write_products "$(sized '0, 100')" '"cartons"'
  ln -s "$folder/tea.rules" cell/rules/product/cereal.rules
  (cd cell && expect_exit 1 "$PROGRAM" product tea)
  expect_text cell/err 'product cereal has no extent in products.json'
  test ! -e cell/rules/product/tea.rules || fail "saved through $folder"
done

# A sheet's link can't lead out of its own folder.
copy_example cell
ln -sf ../product/aspirin.rules cell/rules/family/cartons.rules
expect_exit 2 "$PROGRAM" --cell cell rank
expect_text err 'cartons.rules: access is denied'
test ! -s out

# That doesn't keep another sheet from being saved.
export EDITOR='echo forbid >'
expect_exit 2 "$PROGRAM" --cell cell product tea
expect_text err 'saved rules/product/tea.rules'

# Nor can a link leave its folder and come back.
copy_example cell
ln -s ../product/aspirin.rules cell/rules/product/tea.rules
expect_exit 2 "$PROGRAM" --cell cell rank
expect_text err 'tea.rules: access is denied'
test ! -s out

# Whichever name on the way to a sheet is a broken link, no command takes it for having no rules.
export EDITOR='touch opened; true'
for sheet in family/cartons product/aspirin; do
  for link in rules "rules/${sheet%/*}" "rules/$sheet.rules"; do
    copy_example cell
    rm -r "cell/$link"
    ln -s gone "cell/$link"

    expect_exit 2 "$PROGRAM" --cell cell rank
    test ! -s out
    case $link in
      rules) expect_text err "rules/product: it's behind a broken link" ;;
      *.rules) expect_text err "$link: no such file or folder" ;;
      *) expect_text err "$link: it's behind a broken link" ;;
    esac

    expect_exit 2 "$PROGRAM" --cell cell "${sheet%/*}" "${sheet#*/}"
    test ! -e opened
    test ! -s out
    expect_text err "rules/$sheet.rules: it's behind a broken link"
  done
done

# Copies on a disk that isn't mounted don't pass for having none.
copy_example cell
ln -s gone cell/rules/previous
expect_exit 2 "$PROGRAM" --cell cell undo product tea
expect_text err "rules/previous/product-tea.rules: it's behind a broken link"

# The scenes may be a link to another place, even in a cell that has no sheet yet.
copy_example cell
rm -r cell/rules
mv cell/scenes recordings
ln -s ../recordings cell/scenes
export EDITOR='echo forbid >>'
(cd cell && expect_exit 0 "$PROGRAM" product tea)
expect_text cell/out 'bin-03: g1 -> no usable grasp'

# Links and odd names get their warnings and no others, and change nothing in the report.
copy_example cell
touch cell/rules/family/blister-packs.rules
expect_exit 0 "$PROGRAM" --cell cell rank
test ! -s err
mv out tidy
ln -s "$PWD/tidy" cell/scenes/bin-01.png
ln -s loop.ply cell/scenes/loop.ply
ln -s "$PWD/recordings" cell/scenes/monday
ln -s gone cell/rules/family/old
touch "cell/rules/$(printf 'two\nlines')"
expect_exit 0 "$PROGRAM" --cell cell rank
diff tidy out
printf '%s\n' rules/family/old 'rules/two\x0alines' scenes/monday > named
warned_paths | diff named -

# Neither of two hard-linked sheets is opened or undone, and only a backup doesn't count.
copy_example cell
cd cell
echo 'max-tilt 20' > rules/product/tea.rules
ln rules/product/tea.rules rules/product/cereal.rules
cp -R rules ../rules-before
export EDITOR='touch opened; echo forbid >>'
for undo in '' undo; do
  expect_exit 2 "$PROGRAM" $undo product tea
  expect_text err rules/product/cereal.rules
  expect_exit 2 "$PROGRAM" $undo product cereal
  expect_text err rules/product/tea.rules
done
diff -r ../rules-before rules
test ! -e opened

mv rules/product/cereal.rules ../backup.rules
expect_exit 0 "$PROGRAM" product tea
expect_text err 'saved rules/product/tea.rules'

# A hard link that's made while the editor is open leaves the edit as a draft.
export EDITOR='ln rules/product/tea.rules rules/product/cereal.rules; echo "# more" >>'
expect_exit 2 "$PROGRAM" product tea
expect_text err rules/product/cereal.rules
test rules/product/tea.rules -ef rules/product/cereal.rules
grep -q '# more' rules/drafts/product-tea-1.rules
