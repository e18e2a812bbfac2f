# Reviews

## 2027-01-07, at 38a1674
Two bugs, both with sheets that are links. I found no wrong ranking, panic or slow run, and undo did what its ticket asks, apart from question 1.

### What I tried
- 600 random cells against a separate model, with any rotation, contacts on faces, measured ends, tilts at the limit and tied scores. Each got an edit. If it was refused, there was nothing to undo. Otherwise it was undone and redone.
- Edits and undos that were killed, or given a disk error, at each of their first nine syncs. 20 operators editing and undoing one sheet at once.
- vi in a terminal, editors that empty, replace or remove the file, and `show` and `rank` piped into an edit.
- Odd names and numbers, byte order marks, UTF-16, files cut short, damaged scenes, a cell inside a cell, and links for the cell, its folders, sheets and scenes.
- 100,000 products with 25,000 sheets, where a rank, an edit and an undo each took 2 to 4 s.

### Bugs
Each starts in a fresh copy of example/.

**1. An edit or an undo silently parts a sheet from its hard link, so a forbidden grasp stays the top choice.**

    echo 'max-tilt 20' > rules/product/tea.rules
    ln rules/product/tea.rules rules/product/cereal.rules
    VISUAL='echo forbid >>' grasp-rules product tea

- Right: cereal gets the rule too, and the report says `bin-01: g3 -> no usable grasp`, as it does with `ln -s`. NOTES.md says: "The link is the same sheet, so it follows an undo as it follows an edit. A hard link counts too."
- Seen: `bin-01: g3, unchanged`, exit code 0 and no warning. cereal.rules keeps the old text, and is a separate file from then on. Likewise, if the link is made after an edit, an undo changes only the name that it was given.

**2. A sheet's first save isn't checked for a link to it that's spelled with `./` or a full path, so a refused sheet is saved.**

In products.json, make tea `{"family": "cartons", "extent_mm": {"x": [0, 100], "y": [-30, 30], "z": [-40, 0]}}`. Then:

    ln -s ./tea.rules rules/product/cereal.rules
    VISUAL='echo forbid x min..max >' grasp-rules product tea

- Right: the sheet reopens with `product cereal has no extent in products.json`, and isn't saved, as happens with `ln -s tea.rules`. NOTES.md says that an edit "is checked for the products of both", and rule 4 that such a sheet is never saved.
- Seen: `saved rules/product/tea.rules`, without reopening. Only then is cereal.rules refused, with exit code 1. `rank` fails the same way until the sheet is mended.

### For the owner to decide
I saw each of these. They look deliberate, or no rule covers them, but they could hurt.

1. **Should undo bring back a sheet that's refused?** This is the open question in NOTES.md. Add `prefer x 20..30` to cartons.rules by hand, open it, and empty it by mistake. The undo exits with 1, and the cartons have no rules. The old text is only in rules/previous/, and the next edit of that sheet destroys it.
2. **Should a misspelled family get a warning?** With `"cereal": "Cartons"`, cereal loses all of its family's rules, and bin-01's top choice is g1, on the shipping label. Nothing is said, since tea still uses cartons.rules.
3. **Should undo warn if the sheet has changed since the edit?** After an edit, add `forbid x -10..0` to the sheet by hand. The undo drops that rule as well, and says only `restored`. It would take back a colleague's later edit in the same way. The report shows it only if a top choice changes.
4. **Should the command say when nothing was saved?** With an editor that returns at once and leaves its window open, it prints the usual report and exits with 0. What's typed afterward goes to a temporary file that's never read, though rule 7 says that typing is never lost.
5. **Should a neighbor's forbidden zone count?** In bin-01, add a tea at `[225, 50, 600]`, with cereal's rotation and a best grasp at g1's contact. That point is on the cereal's label, and it's the top choice, with no note.
6. **Should a product's tilt limit from one side lift its family's from another?** `max-tilt 180 from -x` on cereal lets g2 in at 30 degrees from +z, where the family allows 20. Only a top choice gets a note.
7. **Should a sheet with no rules be pointed out?** If cartons.rules is cut short within its first comment, it's accepted, and g1 on the label is the top choice, with no warning.
8. **Should leftovers that end with `.json` be skipped?** A Mac's `scenes/._bin-01.json`, or the link `scenes/.#bin-01.json` that Emacs makes, stops every report with exit code 2. `scenes/.old.json` is ranked. README.md reads as if such names were passed over.
9. **Should a failed undo say whether it swapped?** After a disk error at the sync that follows the swap, it says `the system reported an error` and exits with 2, though the sheet was restored. Trying again brings the bad edit back.

## 2027-01-07, second review, at 9e26de6
Two more bugs: an interrupt can lose an edit, and refusing a very large family's sheet is slow. I found no wrong ranking or panic. The code hasn't changed since the review above, so its bugs and questions stand.

### What I tried
- Ctrl-C, Ctrl-Z, kills and a closed terminal, with vim, ed and an editor that only waits. On a reopened sheet the text was always kept. After the editor closed it wasn't (bug 1).
- 3,000 random sheets made of bits of rules, `#! REFUSED:` marks, stray line breaks and bad bytes. Each was either saved, left alone by a second opening and undone exactly, or reopened once and kept as a draft.
- Scenes with fields of the wrong type or length, repeated fields and extreme numbers. Odd scene names, very long product names, spellings of the options, and odd values of TMPDIR and VISUAL.
- Output that's redirected, full or closed, and 20,000 warnings into a slow pipe.
- Changing or removing sheets and products.json while the editor is open.
- Large cells with a refused sheet (bug 2), and with many families. With 100,000 products, `rank` took 0.7 s for 1,000 family sheets, and 13 s for 25,000.

### Bugs
Each starts in a fresh copy of example/.

**1. Ctrl-C or a closed terminal, after the editor has closed and before the save, loses all that was typed.**

Here `flock` stands for a colleague's save that has stalled, and `timeout` for the operator's Ctrl-C:

    mkdir rules/previous
    flock rules/previous sleep 5 &
    VISUAL='echo forbid y 1..234 >>' timeout -s INT 2 grasp-rules family cartons

- Right: the new line is in the sheet, in rules/drafts/, in the editor's temporary file or on standard error. Rule 7 in NOTES.md says "What I typed is never lost", and the same Ctrl-C leaves a draft if it comes while a waiting editor has the sheet open again.
- Seen: the command ends with no message, and the line is in none of those places. It's the same in a terminal, with vim's `:wq` and then Ctrl-C, or closing the terminal.
- The gap is usually brief, but it's long just when the command seems to hang, and an operator would press Ctrl-C. It needs no lock: in the cell of bug 2, `VISUAL='echo forbd >>' timeout -s INT 3 grasp-rules family cartons` loses the edit too.

**2. In a very large family, one typo makes an edit take a minute in place of a second.**

    python3 -c 'import json
    e = {"family": "cartons", "extent_mm": {"x": [0, 1000], "y": [-30, 30], "z": [-40, 0]}}
    print(json.dumps({n: e for n in ["cereal", "tea", "aspirin", *range(100000)]}))' > products.json
    seq 500 | sed 's/.*/forbid x min+&..min+&.5/' > rules/family/cartons.rules
    VISUAL='f() { grep -q forbd "$1" || echo forbd >> "$1"; }; f' grasp-rules family cartons

- Right: the sheet reopens in about a second. A good edit of the same sheet is checked, saved and ranked in 0.7 s.
- Seen: the right complaint, but reopening and giving up took 65 s in all, with nothing on the screen meanwhile. In a like cell with the typo in the saved sheet, `rank` took 44 s to refuse it, and 0.2 s without the typo.
- Few cells are this large. Refusing took 10 s with 20,000 products and 500 rules, 2.7 s with 100,000 and 100, and 1 s with 2,000 and 500.

### For the owner to decide
I saw each of these. They're numbered on from the review above.

10. **Should the report say if something else changed while the editor was open?** Open cartons, set cereal's family to null in products.json meanwhile, and save a comment. bin-01's top choice has gone from g3 to g1, on the label, but the report says `g1, unchanged` and `0 of 3 scenes changed`. A colleague's edit of another sheet is hidden likewise. NOTES.md allows this, but the heading says "the one before this edit".
11. **Should a contact that's far from its item get a warning?** Give g1 in bin-01 its contact in meters, as `[0.14, 0.05, 0.6]`. That's 600 mm from the carton and outside the label's box, so this grasp on the label is the top choice, with no warning.
12. **Should a shared sheet be called unused?** Make tea.rules a link to rules/product/shared.rules, which is no product's name. tea is ranked by it, yet every report warns that `shared.rules isn't used`, which invites deleting it. No command can save it, under either name. The same warning names leftovers such as `._tea.rules` and `.#cartons.rules`, which README.md says aren't pointed out.
13. **Should an edit's report be able to go to a file?** With `grasp-rules --full family cartons > report.txt`, vim warns and then draws its screen into report.txt, so the operator sees no sheet. What's typed blind is saved.
14. **Should undoing a cell's only edit bring back the warning about having no sheet?** It leaves an empty sheet, so every grasp is usable again, but `no rule sheet was found` is no longer printed.
15. **Should a scripted editor be stopped?** README.md's "Try it" uses `echo … >>` as the editor. With a line that's refused, as in `VISUAL='echo prefer x 20..30 >>' grasp-rules family cartons`, the sheet reopens and grows, with nothing printed, until the command is interrupted.
