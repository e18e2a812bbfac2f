// A slow model of SPEC.md, which calls none of the program's code. The product is a 4 by 4 grid,
// and a region is a set of its squares. The model places each region in the scene, where the
// program carries each grasp out of it.

pub type Coordinate = Int where 0 <= it <= 3
pub type Kind = forbid | prefer | tilt_10 | tilt_30

// It covers the squares between two corner squares.
pub data ModelRule { kind: Kind, xs: (Coordinate, Coordinate), ys: (Coordinate, Coordinate) }

// It touches the middle of a square, and tilts by 10 degrees for each step of `lean`.
pub data ModelGrasp { x: Coordinate, y: Coordinate, lean: Coordinate, score: Coordinate }

pub data ModelPose { quarter_turns: Coordinate, shift: (i8, i8) }

// Turns a vector about z.
fn ModelPose.turn(self, x: F64, y: F64) -> (F64, F64) {
  [(x, y), (-y, x), (-x, -y), (y, -x)][@quarter_turns]
}

fn ModelPose.middle_of_square(self, x: Int, y: Int) -> (F64, F64) {
  turned = @turn(F64(x) + 0.5, F64(y) + 0.5)
  (turned.0 + F64(@shift.0), turned.1 + F64(@shift.1))
}

fn ModelRule.region(self, pose: ModelPose) -> List<(F64, F64)> {
  var squares = List<(F64, F64)>()
  for x in min(@xs.0, @xs.1)..=max(@xs.0, @xs.1) {
    for y in min(@ys.0, @ys.1)..=max(@ys.0, @ys.1) { squares.push(pose.middle_of_square(x, y)) }
  }

  squares
}

fn range(ends: (Coordinate, Coordinate)) -> Text {
  "{min(ends.0, ends.1)}..{max(ends.0, ends.1) + 1}"
}

pub fn sheet_file(rules: [ModelRule]) -> Text {
  rules
    .map(
      rule => "{rule.kind.name.replace("tilt_", "max-tilt ")} x {range(rule.xs)} y {range(rule.ys)}\n"
    )
    .join("")
}

pub fn scene_file(product: Str, pose: ModelPose, grasps: [ModelGrasp]) -> Text {
  var objects = List<Text>()
  for id, grasp in grasps {
    (x, y) = pose.middle_of_square(grasp.x, grasp.y)
    lean = F64(grasp.lean * 10).to_radians()
    (dx, dy) = pose.turn(lean.sin(), 0.0)
    objects.push(
      `{"id": "`
        + "{id}\", \"score\": {grasp.score}, \"contact_mm\": [{x}, {y}, 0], \"approach\": [{dx}, {dy}, {-lean.cos()}]}"
    )
  }

  half = F64(pose.quarter_turns * 45).to_radians()
  """
    \{"items": [\{
      "product": "{product}",
      "pose": \{
        "position_mm": [{pose.shift.0}, {pose.shift.1}, 0],
        "rotation": \{"x": 0, "y": 0, "z": {half.sin()}, "w": {half.cos()}}},
      "grasps": [{objects.join(", ")}]}]}
    """
}

pub fn contradicts_itself(rules: [ModelRule]) -> Bool {
  pose = ModelPose { quarter_turns: 0, shift: (0, 0) }
  rules.any(a => rules.any(b => {
    (a.kind, b.kind) is (:forbid, :prefer) | (:tilt_10, :tilt_30)
      and a.region(pose).any(square => b.region(pose).has(square))
  }))
}

// Returns each grasp's id in ranked order, with a mark before each that's refused.
pub fn expected_ranking(
  product: [ModelRule],
  family: [ModelRule],
  pose: ModelPose,
  grasps: [ModelGrasp],
) -> List<Text> {
  var preferred = List<Text>(), usable = List<Text>(), refused = List<Text>()
  for score in reverse 0..4 {
    for id, grasp in grasps {
      if grasp.score != score { continue }

      // The product's rules are painted over the family's.
      var place: Kind? = none, largest_tilt = 180
      for rule in copy family + copy product {
        if not rule.region(pose).has(pose.middle_of_square(grasp.x, grasp.y)) { continue }
        match rule.kind {
          :forbid | :prefer => place = rule.kind
          :tilt_10 => largest_tilt = 10
          :tilt_30 => largest_tilt = 30
        }
      }

      if place == :forbid or grasp.lean * 10 > largest_tilt {
        refused.push("-{id}")
      } else if place == :prefer {
        preferred.push("{id}")
      } else {
        usable.push("{id}")
      }
    }
  }

  preferred + usable + refused
}
