# Notes

## Rules that must always hold
1. The robot is never offered a grasp inside a zone that I forbade for that item, however the item lies.
2. It's never offered a grasp that tilts more than I allowed.
3. My product's rule beats its family's where the two overlap, and nowhere else.
4. A sheet that can't be placed, or contradicts itself, for any of its products is never saved or used. It comes back to me with a comment at each such line, and no scene is re-ranked.
5. If I change nothing, I get exactly the same ranking again.
6. Every candidate that the planner proposed is ranked or refused, and none is refused without a rule that says so.
7. What I typed is never lost, even if I interrupt the command, and never replaces what a colleague saved in the meantime.
8. A file that I put among the sheets, other than an editor's leftover, is used or reported.
9. If the new top choice breaks a rule on its family's sheet, the report says so.
10. Each product ranks exactly as if I had typed the millimeters that `show` prints for it.
11. An edit and then its undo give me back the ranking that I had before the edit.
12. An undo changes no other sheet, and no other sheet's copy.
13. If a ranked grasp's product has a family with no sheet, I'm warned.
14. No save leaves a linked sheet refused, or silently out of step.

## Other rules

### Judging a grasp
- Every grasp is taken to be a suction grasp with one contact point. Its tilt is measured from one of the product's axes, and not from gravity or the measured surface. A rotation or an approach of any length but zero is taken as if its length were 1.
- A contact point is rounded to the nearest 0.001 mm, and a tilt to the nearest 0.01 degree, before the rules are applied. A sheet can't be more precise than that. A tilt that equals the limit is allowed.
- Boxes that only touch neither disagree nor override each other. On the face that they share, a forbidden zone beats a preferred one, and both tilt limits hold.
- A rule about tilt never overrides a rule about place, or the other way round. Tilt limits from different sides count as different limits, so on one sheet they disagree.

### Reports
- Scenes are listed by file name. Names of products and families are ordered by their bytes.
- If several rules in force refuse a grasp, or prefer it, the report names the first, and the product's sheet comes before the family's.
- A top choice gets at most two notes, whether or not it changed: one for the first of its family's forbidden zones that it's in, and then one for the first of its family's tilt limits that it's over. That tilt is from the side that the family's rule names.
- Any refused sheet, damaged scene or product that's missing from products.json stops the whole report. An accepted edit or undo is saved before that, and stays saved.
- Once an edit or an undo has mended a sheet that was refused, top choices are compared with the planner's, unless products.json now lets the old sheet be used.
- `show` writes its counts with commas, and a note on a top choice doesn't count toward `decides`. It reports an unknown product before any refused sheet.

### Warnings
- A report's warnings come in this order. Only the first kind is printed if the report is stopped.
  1. Each sheet whose product or family isn't in products.json. It's left out, and doesn't count as a sheet.
  2. Misnamed files, sorted by path, without the contents of a misnamed folder. No link is followed, so a link counts as a folder if its name has no dot. A folder that can't be listed gets a warning that says so.
  3. That no sheet is used, or else each family that has no sheet and has a product with a grasp in some scene. Those are in order of name, and each names the first such product. A null family gets no warning.
- A name that starts with a dot is passed over silently, unless it's the sheet of a product or family whose own name starts with one. A name that starts with `#` or ends with `~` is never called misnamed, but `#12.json` is a scene like any other.

### Sheets and products.json
- An empty sheet is valid, and a cell with no rules folder has no rules.
- A box can't be flat, since a measured contact point would almost never be in it. A range may have one fixed end and one measured end. An offset is written like any other number on a sheet, with one sign, and a percentage is only digits.
- An entry with an extent needs both fields and all three axes, and allows nothing else. Its family may be null, and each pair goes from a lower number to a higher one. Extents and offsets have up to 3 decimals, and are at most 100000 either way.
- A line is refused if it has a lone CR or a Unicode line separator in it, even in a comment, since some editors would show what follows as a line of its own.
- A refused line's comment is about its spelling if that's wrong, and otherwise about the first product by name for which it fails. For that product, a missing extent comes first, then a flat or backward range in the order x, y, z, and then the first line that it disagrees with. A line that can't be placed for a product disagrees with nothing for that product.

### Editing
- A saved sheet that was broken by hand, or by a change to products.json, opens with its comments.
- If products.json changes what's wrong with a sheet while it's open, closing it unchanged reopens it. If its product or family has gone, it covers no product, so only its lines with no measured end can disagree.
- A `#! REFUSED: … !#` comment is removed with all that's between its two marks, and what's typed after it is kept as a comment. One that has lost its `!#`, or has a `#` typed into it, stays until the operator removes it. So a `#` in a product's name is written there as `＃`.
- Saving an edit drops byte order marks at the start and spaces at the ends of lines, and ends each line with LF. A sheet that wasn't changed isn't written, unless that tidying is what mends it.
- The warning about U+FFFD comes at every save of an edit, even for a line that had one before. There's none for a draft or an undo.
- A closed terminal, SIGTERM and Ctrl-\ stop an edit as Ctrl-C does, and the command ends by that signal. A save that has begun is finished first, and a second Ctrl-C doesn't cut it or a draft short. While the editor is open, Ctrl-C and Ctrl-\ are the editor's, and the other two close it.

### Drafts and copies
- An edit that changed the text and isn't saved goes to a new draft, or to standard error if that fails too. That includes when someone else saved the sheet meanwhile, products.json can't be read, the copy can't be written, the sheet has become linked in a way that stops the save, or a signal closes the editor. Drafts are never read or removed.
- If the editor saves and then exits with an error, the message names its temporary file. If the command is killed outright while the editor is open, the text is only in that file, whose name ends with `-draft.rules`.
- Saves and undos in one cell take turns. While a sheet is being saved, its earlier copy is set aside under a name that ends with `.spare` in place of `.rules`. If the command is cut off after writing the new copy but before replacing the sheet, the spare counts as the copy. With no earlier copy, an undo then swaps two equal texts.

### Links
- A broken link never passes for having no rules or no copy. If it's a sheet or a folder on the way to one, it stops the report, and the sheet isn't opened. A copy that's a link can't be written, so its sheet can't be saved or undone.
- A symbolic link to a sheet counts however it's spelled, and even before the sheet's first save. A sheet that has links is checked again once it's the edit's turn to save. If it's refused then, it isn't reopened: its bad lines are named, and the exit code is 1.
- A hard link is only an obstacle if it's the sheet of a product or family in products.json, or the file that such a sheet's symbolic link leads to. The message names the first such sheet, with products before families. It comes before the editor opens, when it closes or in the save, and from an undo even if there's no copy.
