// Candidates and rules for tests.
import ./catalog { Owner, Product }
import ./ranking { Policy }
import ./scenes { Candidate, Score }
import ./sheet_text
import ./sheets { Sheet, Tilt }
import ./verdicts { Grasp }
import ./zones { Millimeters, Point }

// A grasp at a place along x, with this tilt from +z.
pub fn candidate(id: Str, product: Str, score: Score, x: Millimeters, tilt: Tilt = 0) -> Candidate {
  grasp = Grasp { contact: Point { x, y: 0, z: 0 }, tilts: [90, 90, 90, 90, tilt, 90] }
  Candidate { id, product, score, grasp }
}

// Reads a sheet for a product that has no extent.
pub fn fixed_sheet(text: Str) -> Sheet {
  sheet = sheet_text.parse(text, [Product { name: "mug", extent: none }])
  copy sheet.on(none)
}

// The product named cartons has nothing to do with the family of that name.
pub fn policy_with(tea: Str, cartons: Str) -> Policy {
  Policy {
    products: catalog.parse(`{"tea": "cartons", "cereal": "cartons", "cartons": null}`),
    sheets: Map.of_pairs([
      (Owner { scope: :product, name: "tea" }, sheet_text.parse(tea, [])),
      (Owner { scope: :family, name: "cartons" }, sheet_text.parse(cartons, [])),
    ]),
  }
}

// What generated sheets are made of.
pub table Piece | text: Str {
  forbid        | "forbid "
  prefer        | "prefer "
  box           | "x 0..9 "
  comment       | "# "
  complaint     | "#! REFUSED: "
  end_mark      | "!#"
  lf            | "\n"
  cr            | "\r"
  separator     | "\u{2028}"
}

pub fn text_of(pieces: [Piece]) -> Text { pieces.map(piece => piece.text).join("") }
