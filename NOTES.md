# Notes

## Rules that must always hold
1. The robot is never offered a grasp inside a zone that I forbade for that item, however the item lies.
2. It's never offered a grasp that tilts more than I allowed.
3. My product's rule beats its family's where the two overlap, and nowhere else.
4. A sheet that can't be placed, or contradicts itself, for any of its products is never saved or used. It comes back to me with a comment at each such line, and no scene is re-ranked.
5. If I change nothing, I get exactly the same ranking again.
6. Every candidate that the planner proposed is ranked or refused, and none is refused without a rule that says so.
7. What I typed is never lost, even if I interrupt the command, and never replaces what a colleague saved in the meantime.
8. A file that I put among the sheets, other than an editor's leftover, is used or reported.
9. If the new top choice breaks a rule on its family's sheet, the report says so.
10. Each product ranks exactly as if I had typed the millimeters that `show` prints for it.
11. An edit and then its undo give me back the ranking that I had before the edit.
12. An undo changes no other sheet, and no other sheet's copy.
13. If a ranked grasp's product has a family with no sheet, I'm warned.
14. No save leaves a linked sheet refused, or silently out of step.

## Other rules
- A family's rule doesn't apply to an item where its product's rule overrides it.
- Tilt is measured from one of the product's axes, +z unless the rule names another, and not from gravity or the measured surface.
- Every candidate is taken to be a suction grasp with one contact point.
- Boxes that only touch neither disagree nor override each other. On the face that they share, a forbidden zone beats a preferred one, and both tilt limits hold.
- A box can't be flat, since a measured contact point would almost never be in it.
- A range may have one fixed end and one measured end. An offset is written like any other number on a sheet, with one sign. A percentage is only digits.
- A refused line's comment is about its spelling if that's wrong, and otherwise about the first product for which it fails, in the order of the names' bytes. For that product, a missing extent comes first, then a flat or backward range in the order x, y, z, and then the first line that it disagrees with. A line that can't be placed for a product disagrees with nothing for that product.
- A `#` in a product's name is written as `＃` in a `#! REFUSED:` comment, so that the comment can be removed again.
- A contact point is rounded to the nearest 0.001 mm, and a tilt to the nearest 0.01 degree, before the rules are applied. A sheet can't be more precise than that. A tilt that equals the limit is allowed.
- A rotation or an approach of any length but zero is taken as if its length were 1.
- Tilt limits from different sides count as different limits: on one sheet they disagree, and a product's replaces its family's.
- A rule about tilt never overrides a rule about place, or the other way round.
- A grasp is judged only by the rules of the item that it was proposed for, and not by a neighbor's.
- If several rules in force refuse a grasp, or prefer it, the report names the first, and the product's sheet comes before the family's.
- A top choice gets at most two notes, whether or not it changed: one for the first of its family's forbidden zones that it's in, and then one for the first of its family's tilt limits that it's over. That tilt is from the side that the family's rule names.
- Grasps with equal scores stay in the order that they were recorded. Scenes are listed by file name.
- Scenes are ranked by products.json and the sheets as they are once the editor has closed.
- Closing a sheet unchanged only gives up if it's still refused as its comments said. If products.json has changed what's wrong with it, it reopens.
- If a sheet's product or family has left products.json when the editor closes, the sheet covers no product, so only its lines with no measured end can disagree.
- `show` writes `holds` and `decides` with commas, like the number of grasps. A note on a top choice doesn't count toward `decides`. An unknown product is reported before any refused sheet.
- Any refused sheet, damaged scene or product that's missing from products.json stops the whole report. An accepted edit or undo is saved before that, and stays saved.
- A cell with no rules folder has no rules. But a sheet or a folder of sheets that's a broken link stops the report, and such a sheet isn't opened.
- A sheet may be a symbolic link to another in the same folder. It's used for ranking, but an edit or an undo can only be saved under the name of the file itself, and is checked for the products of both, however the link is spelled, and even before the first save. The link is the same sheet, so it follows an undo as it follows an edit. A sheet whose link leads out of that folder stops the report.
- A hard link is only an obstacle if it's the sheet of a product or family in products.json, or the file that such a sheet's symbolic link leads to. The message names the first such sheet, with products before families. An undo says so even if there's no copy.
- A sheet that has links is checked again once it's the edit's turn to save. If it's refused then, it isn't reopened: its bad lines are named, the text is kept as a draft, and the exit code is 1.
- A sheet for a product or family that isn't in products.json is left out, with a warning unless its name starts with a dot.
- The warnings about misnamed files come just before a report, so there are none if it's stopped. They're sorted by path, a folder's contents aren't listed, and those about having no sheet are last. An empty sheet counts as a sheet, and one that's left out doesn't. Families and their products are ordered by their names' bytes.
- Those warnings follow no link, since it may lead out of the cell. A link counts as a folder if its name has no dot. A folder that can't be listed gets a warning that says so.
- A saved sheet that was broken by hand, or by a change to products.json, opens with its comments, so long as it's UTF-8. Once it's mended, by an edit or an undo, top choices are compared with the planner's, unless products.json now lets the old sheet be used.
- An empty sheet is valid, and has no rules. Undoing a sheet's first edit leaves an empty sheet. A sheet that wasn't changed isn't written, unless the tidying below is what mends it.
- A line is refused if it has a lone CR or a Unicode line separator in it, even in a comment, since some editors would show what follows as a line of its own.
- A `#! REFUSED: … !#` comment is removed with all that's between its two marks. What's typed after it is kept, as a comment. One that has lost its `!#`, or has a `#` typed into it, stays until the operator removes it.
- The warning about U+FFFD comes at every save of a sheet, even for a line that had one before. There's none for a draft, an undo, or a sheet that's closed unchanged.
- Saving an edit drops byte order marks at the start and spaces at the ends of lines, and ends each line with LF.
- If someone else saves a sheet while it's open, their version stays. That edit, or any other that can't be saved, goes to a new file in rules/drafts/, or to standard error if that fails too. If the editor saves and then exits with an error, the message names its temporary file. If the command is killed outright while the editor is open, the text is only in that file, whose name ends with `-draft.rules`. A sheet that wasn't changed gets no draft. Drafts are never read or removed.
- A closed terminal, SIGTERM and Ctrl-\ stop an edit as Ctrl-C does, and the command ends by that signal. A save that has begun is finished first, and a second Ctrl-C doesn't cut it or a draft short. While the editor is open, Ctrl-C and Ctrl-\ are the editor's. The other two close it, and what it last wrote becomes a draft.
- An undo never restores a refused copy, even if the edit was what mended the sheet.
- An undo swaps whatever the sheet holds now, even if a colleague saved it or it was changed by hand. Saves and undos in one cell take turns.
- A copy that's a link can't be written, so its sheet can't be saved or undone.
- While a sheet is being saved, its earlier copy is set aside under a name that ends with `.spare` in place of `.rules`. If the command is cut off after writing the new copy but before replacing the sheet, the spare counts as the copy. With no earlier copy, an undo then swaps two equal texts.
