// Recorded scenes. Each grasp is carried from the camera's coordinates into its item's, which is
// the same as placing the item's zones in the scene, and lets the zones stay exact.
import json { Json }
import vectors
import extra/space
import ./catalog { Catalog, Owner }
import ./sheets { Degrees, Side, Tilt }
import ./verdicts { Grasp }
import ./zones { Millimeters, Point }

// The planner's opinion of a grasp. Higher is better.
pub type Score = F64 where it.is_finite()

type Vector = vectors.Vec3<F64>

data Recording is Json { items: List<RecordedItem> }
data RecordedItem is Json { product: Text, pose: RecordedPose, grasps: List<RecordedGrasp> }
data RecordedPose is Json { position_mm: [F64; 3], rotation: Quaternion }
data RecordedGrasp is Json { id: Text, score: Score, contact_mm: [F64; 3], approach: [F64; 3] }

// The parts are named because tools disagree on whether w comes first or last.
data Quaternion is Json { x: F64, y: F64, z: F64, w: F64 }

pub data Candidate { id: Text, product: Text, score: Score, grasp: Grasp }

pub data Damaged { message: Text }

fn vector(parts: [F64; 3]) -> Vector { Vector { x: parts[0], y: parts[1], z: parts[2] } }

// Scales a direction or a rotation so that squaring its parts can't overflow or underflow.
fn rescaled<n>(parts: [F64; n]) -> [F64; n] {
  var largest = 0.0
  for part in parts { largest = max(largest, part.abs()) }
  if largest == 0.0 { return parts }

  var scaled = parts
  for edit part in scaled { part /= largest }
  scaled
}

// Returns the transform from the camera's coordinates to the product's, or none if the rotation is
// all zeros.
fn RecordedPose.to_product(self) -> space.Pose<F64>? {
  measured = space.Quat { parts: rescaled([@rotation.x, @rotation.y, @rotation.z, @rotation.w]) }
  space.Pose { turn: try measured.normalize(), at: vector(@position_mm) }.inverse()
}

// Rounding to the nearest micrometer keeps a contact that's on a zone's face from slipping out of
// the zone by a float's rounding error.
fn nearest_point(place: Vector) -> Point? {
  Point {
    x: try Millimeters.from_float(place.x, :half_even),
    y: try Millimeters.from_float(place.y, :half_even),
    z: try Millimeters.from_float(place.z, :half_even),
  }
}

// A gripper that moves straight at the side has no tilt.
fn tilt(approach: Vector, side: Side) -> Tilt {
  inward = Vector { x: -side.x, y: -side.y, z: -side.z }
  degrees = Degrees.from_float(space.angle_between(approach, inward).to_degrees(), :half_even)
    else panic("two unit vectors have an angle between them")
  Tilt(degrees)
}

fn RecordedGrasp.in_product(self, to_product: space.Pose<F64>) -> Grasp {
  contact = nearest_point(to_product.transform_point(vector(@contact_mm)))
    else fail Damaged { message: "grasp {@id} is too far from its item to be measured" }
  direction = vector(rescaled(@approach)).normalize()
    else fail Damaged { message: "grasp {@id} has an approach with no direction" }
  approach = to_product.turn.rotate(direction)
  var tilts: [Tilt; 6] = [0; 6]
  for side in Side.all { tilts[Int(side)] = tilt(approach, side) }
  Grasp { contact, tilts }
}

// The candidate is this grasp of this item, carried through that item's own pose.
spec fn Candidate.is_from(self, item: RecordedItem, recorded: RecordedGrasp) -> Bool {
  @id == recorded.id
    and @product == item.product
    and @score == recorded.score
    and item.pose.to_product() is some(to_product)
    and recorded.in_product(to_product) returns grasp
    and @grasp == grasp
}

// The candidates are the recorded grasps, in their order, and nothing else.
spec fn Recording.is_listed_in(self, candidates: [Candidate]) -> Bool {
  candidates.size == @items.sum(item => item.grasps.size) and every number, item in @items {
    lists_item(candidates, @items[..number].sum(earlier => earlier.grasps.size), item)
  }
}

spec fn lists_item(candidates: [Candidate], start: Int, item: RecordedItem) -> Bool {
  0 <= start
    and start + item.grasps.size <= candidates.size
    and every index, recorded in item.grasps { candidates[start + index].is_from(item, recorded) }
}

fn Recording.candidates(self, products: Catalog) -> List<Candidate> {
  claim if succeeds { @is_listed_in(result) }
  claim if succeeds {
    every item in @items { products.families.has(item.product) }
  }

  var candidates = List<Candidate>(), ids = Set<Text>()
  for done, item in @items {
    invariant candidates.size == @items[..done].sum(earlier => earlier.grasps.size)
    invariant every number in 0..done {
      lists_item(candidates, @items[..number].sum(earlier => earlier.grasps.size), @items[number])
    }

    // Without its family, an item would seem to be free of that family's rules.
    if not products.has(Owner { scope: :product, name: item.product }) {
      fail Damaged { message: "product {item.product} isn't in products.json" }
    }

    to_product = item.pose.to_product()
      else fail Damaged { message: "the pose of {item.product} has no valid rotation" }
    spec before = candidates
    for index, recorded in item.grasps {
      invariant candidates.size == before.size + index and before.is_prefix_of(candidates)
      invariant every at in 0..index { candidates[before.size + at].is_from(item, item.grasps[at]) }

      if ids.has(recorded.id) {
        fail Damaged { message: "two grasps have the id {recorded.id}" }
      }

      ids.add(recorded.id)

      grasp = recorded.in_product(to_product)
      candidates.push(Candidate {
        id: recorded.id,
        product: item.product,
        score: recorded.score,
        grasp,
      })
    }
  }

  candidates
}

// Returns a scene's candidates in the order that they were recorded.
pub fn parse(source: [u8], products: Catalog) -> List<Candidate> {
  claim if succeeds {
    last json.decode_strict<Recording>(source) returned decoded and decoded.is_listed_in(result)
  }

  recording = json.decode_strict<Recording>(
    source,
    ignores_unknown_names: true,
    accepts_non_finite: false,
  ) catch e {
    fail Damaged { message: "{e}" }
  }

  recording.candidates(products)
}
