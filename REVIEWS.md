# Reviews

## 2027-01-07, at 38a1674
Two bugs, both with sheets that are links. I found no wrong ranking, panic or slow run, and undo did what its ticket asks, apart from question 1.

### What I tried
- 600 random cells against a separate model, with any rotation, contacts on faces, measured ends, tilts at the limit and tied scores. Each got an edit. If it was refused, there was nothing to undo. Otherwise it was undone and redone.
- Edits and undos that were killed, or given a disk error, at each of their first nine syncs. 20 operators editing and undoing one sheet at once.
- vi in a terminal, editors that empty, replace or remove the file, and `show` and `rank` piped into an edit.
- Odd names and numbers, byte order marks, UTF-16, files cut short, damaged scenes, a cell inside a cell, and links for the cell, its folders, sheets and scenes.
- 100,000 products with 25,000 sheets, where a rank, an edit and an undo each took 2 to 4 s.

### Bugs
Each starts in a fresh copy of example/.

**1. An edit or an undo silently parts a sheet from its hard link, so a forbidden grasp stays the top choice.**

    echo 'max-tilt 20' > rules/product/tea.rules
    ln rules/product/tea.rules rules/product/cereal.rules
    VISUAL='echo forbid >>' grasp-rules product tea

- Right: cereal gets the rule too, and the report says `bin-01: g3 -> no usable grasp`, as it does with `ln -s`. NOTES.md says: "The link is the same sheet, so it follows an undo as it follows an edit. A hard link counts too."
- Seen: `bin-01: g3, unchanged`, exit code 0 and no warning. cereal.rules keeps the old text, and is a separate file from then on. Likewise, if the link is made after an edit, an undo changes only the name that it was given.

**2. A sheet's first save isn't checked for a link to it that's spelled with `./` or a full path, so a refused sheet is saved.**

In products.json, make tea `{"family": "cartons", "extent_mm": {"x": [0, 100], "y": [-30, 30], "z": [-40, 0]}}`. Then:

    ln -s ./tea.rules rules/product/cereal.rules
    VISUAL='echo forbid x min..max >' grasp-rules product tea

- Right: the sheet reopens with `product cereal has no extent in products.json`, and isn't saved, as happens with `ln -s tea.rules`. NOTES.md says that an edit "is checked for the products of both", and rule 4 that such a sheet is never saved.
- Seen: `saved rules/product/tea.rules`, without reopening. Only then is cereal.rules refused, with exit code 1. `rank` fails the same way until the sheet is mended.

### For the owner to decide
I saw each of these. They look deliberate, or no rule covers them, but they could hurt.

1. **Should undo bring back a sheet that's refused?** This is the open question in NOTES.md. Add `prefer x 20..30` to cartons.rules by hand, open it, and empty it by mistake. The undo exits with 1, and the cartons have no rules. The old text is only in rules/previous/, and the next edit of that sheet destroys it.
2. **Should a misspelled family get a warning?** With `"cereal": "Cartons"`, cereal loses all of its family's rules, and bin-01's top choice is g1, on the shipping label. Nothing is said, since tea still uses cartons.rules.
3. **Should undo warn if the sheet has changed since the edit?** After an edit, add `forbid x -10..0` to the sheet by hand. The undo drops that rule as well, and says only `restored`. It would take back a colleague's later edit in the same way. The report shows it only if a top choice changes.
4. **Should the command say when nothing was saved?** With an editor that returns at once and leaves its window open, it prints the usual report and exits with 0. What's typed afterward goes to a temporary file that's never read, though rule 7 says that typing is never lost.
5. **Should a neighbor's forbidden zone count?** In bin-01, add a tea at `[225, 50, 600]`, with cereal's rotation and a best grasp at g1's contact. That point is on the cereal's label, and it's the top choice, with no note.
6. **Should a product's tilt limit from one side lift its family's from another?** `max-tilt 180 from -x` on cereal lets g2 in at 30 degrees from +z, where the family allows 20. Only a top choice gets a note.
7. **Should a sheet with no rules be pointed out?** If cartons.rules is cut short within its first comment, it's accepted, and g1 on the label is the top choice, with no warning.
8. **Should leftovers that end with `.json` be skipped?** A Mac's `scenes/._bin-01.json`, or the link `scenes/.#bin-01.json` that Emacs makes, stops every report with exit code 2. `scenes/.old.json` is ranked. README.md reads as if such names were passed over.
9. **Should a failed undo say whether it swapped?** After a disk error at the sync that follows the swap, it says `the system reported an error` and exits with 2, though the sheet was restored. Trying again brings the bad edit back.
