// Has the operator edit a sheet until it's accepted.
import cores
import io
import tasks
import user
import ./catalog { Owner, Product }
import ./cell { RefusedSheet }
import ./faults { Complaint }
import ./interrupts { Canceled }
import ./layout { sheet_name }
import ./links
import ./rule_parsing
import ./sheet_text

// Complaints go at the ends of their lines, so the line numbers in them stay true. Each has a mark
// at its end too, which tells it from what the operator types after it.
const opening = "#! REFUSED:"
const closing = "!#"

pub type EditorFailure = no_editor | failed | draft_left(Path)

// What a sheet starts as, the first time that it's opened.
pub fn template(owner: Owner) -> Text {
  """
    # Grasp rules for {owner.title()}, in the product's own coordinates.
    #
    #   forbid x 10..70 y -30..30 z -5..5   # never grasp in this box
    #   prefer x -60..-20                   # try this box first
    #   max-tilt 20 x -70..70               # at most 20 degrees from straight down the z axis
    #   max-tilt 10 from -x x -85..-75      # the same, for a gripper that comes from the -x side
    #
    # Lengths are in millimeters. An axis that's left out has no bounds.
    # A product's rule overrides its family's where the two overlap.
    #
    # If products.json gives a product's extent, an end can be measured on it: min, max, or a whole
    # percentage from 0% (min) to 100% (max). An offset in millimeters may follow, without spaces.
    # For example: forbid x max-70..max-10 y 50%-20..50%+20 z -5..max+5
    # To see where the rules land on a product, run grasp-rules show NAME.

    """
}

// Given the text after an opening mark, returns what follows the complaint. It's none if the
// closing mark is gone, since there's then no telling which words are the operator's.
fn after_complaint(text: Str) -> Str? {
  (message, after) = text.cut_text(closing)
  if message.has('#') or rule_parsing.find_stray_break(message) is not none { return none }
  after
}

fn line_without_complaints(line: Str) -> Text {
  var kept = "", rest = line
  while rest.cut_text(opening) is (before, some(text)) {
    kept += before
    typed = after_complaint(text) else {
      kept += opening
      rest = text
      continue
    }

    // The editor showed what follows on this line as a comment, so it has to stay one.
    rest = typed.trim_start_chars(" ")
    is_at_end = rest.is_blank() or rule_parsing.find_stray_break(rest) == 0
    if not is_at_end and not rest.starts_with("#") { kept += "# " }
  }

  kept += rest
  kept.trim_end()
}

// Removes this program's comments and any byte order marks at the start, and ends every line with
// LF.
pub fn without_complaints(text: Str) -> Text {
  var rest = text
  while rest.strip_prefix("\u{feff}") is some(after) { rest = after }
  rest.lines().map(line => "{line_without_complaints(line)}\n").join("")
}

fn with_complaints(text: Str, complaints: [Complaint]) -> Text {
  var lines = text.lines().map(line => Text(line))
  for complaint in complaints {
    // A product's name may have a `#`, which would pass for the operator's typing.
    message = complaint.message.replace("#", "＃")
    lines[complaint.line - 1] += "  {opening} {message} {closing}"
  }

  lines.map(line => line + "\n").join("")
}

// Returns no complaints if the sheet is accepted. A large family's sheet can take a minute to
// check, so a signal can cancel this.
pub fn check_interruptibly(text: Str, products: [Product]) -> List<Complaint> {
  cores.compute(() => sheet_text.complaints_about(text, products)) else fail Canceled {}
}

// A signal can come as the editor closes, before its file has been read back.
fn rescue(edit text: Text, file: Path) {
  bytes = as_cleanup(() => io.read(file)) catch io.Error { reason: :missing, .. } { return }
  text = without_complaints(bytes.utf8_lossy())
}

fn open_editor(edit text: Text, complaints: [Complaint]) {
  folder = io.temp_folder()
  result = user.any_editor(with_complaints(text, complaints), folder, ".rules") catch e {
    // Only the error says which file in the folder the editor had. Its path is plain text, which
    // can't be opened, so the file's name is cut from it and put back under the folder's Path.
    if e.reason is :canceled and e.path.cut_last('/') is (_, some(name)) {
      rescue(edit text, "{folder}/{name}")
    }

    fail e
  }

  match result {
    :saved(edited) => text = without_complaints(edited)
    :no_editor => fail EditorFailure.no_editor
    :failed(_) => fail EditorFailure.failed
    :draft_left(file, _) => {
      if tasks.is_canceled() { rescue(edit text, file) }
      fail EditorFailure.draft_left(file)
    }
  }
}

// Opens the sheet, reopens it for as long as it's refused, and returns the products that it was
// accepted for. Closing a refused sheet without a change gives up, and fails with its complaints,
// once the operator has seen them. Even if it fails, `text` is what the operator wrote last.
pub fn revise(edit text: Text, folder: Path, owner: Owner) -> List<Product> {
  claim if succeeds { sheet_text.parse(text, result) returned _ }

  var complaints = check_interruptibly(text, links.covered_products(folder, owner))
  loop {
    earlier = copy text
    open_editor(edit text, complaints)

    // If the sheet was hard-linked while it was open, no mending could get it saved, so it mustn't
    // reopen with complaints about the other sheet's products.
    links.check_not_hard_linked(folder, owner)

    // Symbolic links and products.json may have changed too.
    products = links.covered_products(folder, owner)
    shown = replace(edit complaints, check_interruptibly(text, products))
    if complaints.is_empty() { return products }
    if text == earlier and complaints == shown {
      fail RefusedSheet { name: sheet_name(owner), complaints }
    }
  }
}
