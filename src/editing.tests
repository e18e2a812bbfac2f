import ./catalog
import ./samples { Piece, fixed_sheet, text_of }

test "a new sheet has no rules, and its examples are valid ones" {
  text = template(Owner { scope: :product, name: "tea" })
  expect fixed_sheet(text).rules.is_empty()
  expect without_complaints(text) == text

  examples = text.lines().filter_map(line => line.strip_prefix("#   "))
  expect examples.size == 4
  for example in examples { expect fixed_sheet(example.cut_text("  ").0).rules.size == 1 }
}

test "a new sheet's examples can all be switched on at once" {
  text = template(Owner { scope: :product, name: "tea" }).replace("#   ", "")
  expect sheet_text.complaints_about(text, []) == []
  expect fixed_sheet(text).rules.size == 4
}

test "a new sheet's example of measured ends suits a carton, even beside the other examples" {
  carton = catalog.parse(`
    {"cereal": {"family": null, "extent_mm": {"x": [-80, 80], "y": [-50, 50], "z": [-60, 0]}}}
    `)
  owner = Owner { scope: :product, name: "cereal" }
  text = template(owner).replace("#   ", "").replace("# For example: ", "")
  expect sheet_text.parse(text, carton.products_of(owner)).written.size == 5
}

test "both lines of a disagreement get a comment, and the operator's own comments stay" {
  text = "# tea\nforbid x 0..10  # label\nmax-tilt 5\nprefer x 5..20\n"
  shown = with_complaints(text, sheet_text.complaints_about(text, []))
  expect shown == """
    # tea
    forbid x 0..10  # label  #! REFUSED: disagrees with line 4, which prefers some of the same region !#
    max-tilt 5
    prefer x 5..20  #! REFUSED: disagrees with line 2, which forbids some of the same region !#

    """
  expect without_complaints(shown) == text
}

// If this failed, an editor that changes nothing would be reopened for ever.
test "comments always come off again" (lines: List<Text>) {
  text = without_complaints(lines.join("\n"))
  expect without_complaints(with_complaints(text, sheet_text.complaints_about(text, []))) == text
}

test "a comment comes off whatever its product is called" (
  name: catalog.Name,
  pieces: List<Piece>,
) {
  full_name = name + text_of(pieces.filter(piece => piece is not (:lf | :cr | :separator)))
  text = "forbid x min..max\n"
  complaints = sheet_text.complaints_about(text, [Product { name: full_name, extent: none }])
  expect complaints.size == 1
  expect without_complaints(with_complaints(text, complaints)) == text
}

test "every byte order mark at the start comes off at once" {
  expect without_complaints("\u{feff}\u{feff}") == ""
  expect without_complaints("\u{feff}".repeat(each(0..4)) + "forbid") == "forbid\n"
}

test "a rule that follows a complaint and a stray line break isn't removed with it" {
  stray = each("\r", "\u{2028}")
  text = "prefer x 80..90  #! REFUSED: one !#{stray}forbid x 0..9  #! REFUSED: two !#{stray}forbid y 0..9"
  expect without_complaints(text) == "prefer x 80..90  {stray}forbid x 0..9  {stray}forbid y 0..9\n"
}

test "a complaint comes off even if a search and replace has changed it" {
  shown = with_complaints("forbit\n", sheet_text.complaints_about("forbit\n", []))
  expect without_complaints(shown.replace("forbit", "forbid")) == "forbid\n"
}

test "a complaint that has lost its end is left for the operator to remove" {
  text = "prefer  #! REFUSED: disagrees{each(" y 0..9", "  # careful !#", "\rforbid !#")}\n"
  expect without_complaints(text) == text
}

test "taking comments off never changes a sheet's rules, or hides a word" (pieces: List<Piece>) {
  typed = text_of(pieces)
  text = without_complaints(typed)
  expect without_complaints(with_complaints(text, sheet_text.complaints_about(text, []))) == text

  // Each line, as an editor that breaks lines at any of these would show it, up to its comment.
  expect words_outside_comments(text) == words_outside_comments(typed)

  sheet = fixed_sheet(typed) catch _ { return }
  expect fixed_sheet(text).rules == sheet.rules
}

// Anything but what this program writes.
type Typed = Piece where it is not (:complaint | :end_mark)

fn all_words(text: Str) -> List<Text> { text.replace("#", " ").words().map(word => Text(word)) }

test "whatever is typed around the comments is kept, as a rule or a comment just as it was shown" (
  pieces: List<Piece>,
  additions: List<(List<Typed>, List<Typed>)>,
) {
  text = without_complaints(text_of(pieces))
  shown = with_complaints(text, sheet_text.complaints_about(text, []))

  // The same typing is done on the sheet with its comments, and on the sheet without them.
  var edited = "", wanted = ""
  for index, line in shown.lines() {
    (start, end) = additions.get(index) else ([], [])
    before = text_of(start)
    after = text_of(end)
    edited += "{before}{line} {after}\n"
    wanted += "{before}{text.lines()[index]} {after}\n"
  }

  expect all_words(without_complaints(edited)) == all_words(wanted)
  expect words_outside_comments(without_complaints(edited)) == words_outside_comments(edited)
}

fn words_outside_comments(text: Str) -> List<Text> {
  shown = text.replace("\r", "\n").replace("\u{2028}", "\n")
  shown.lines().flat_map(line => line.cut('#').0.words().map(word => Text(word)))
}
