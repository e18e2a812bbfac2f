const sample = `
  {"camera": "left", "items": [{
    "product": "tea",
    "pose": {"position_mm": [100, 200, 300], "rotation": {"x": 0, "y": 0, "z": 1, "w": 1}},
    "grasps": [
      {"id": "a", "score": 0.5, "contact_mm": [80, 210, 330], "approach": [0, -2, -2]},
      {"id": "b", "score": 0.7, "contact_mm": [100, 200, 300], "approach": [0, 0, -1]}]}]}
  `

fn parsed(source: [u8]) -> List<Candidate> { parse(source, catalog.parse(`{"tea": null}`)) }

fn complaint_with(before: Str, after: Str) -> Text {
  _ = parsed(sample.replace(before, after)) catch Damaged(damaged) { return damaged.message }
  "accepted"
}

test "a quarter turn about z puts the product's x along the camera's y" {
  candidates = parsed(sample)
  expect candidates.map(candidate => candidate.id) == ["a", "b"]
  expect candidates[0].grasp
    == Grasp { contact: Point { x: 10, y: 20, z: 30 }, tilts: [45, 135, 90, 90, 45, 135] }
  expect candidates[1].grasp
    == Grasp { contact: Point { x: 0, y: 0, z: 0 }, tilts: [90, 90, 90, 90, 0, 180] }
}

type Micrometers = Int where -5_000_000 <= it <= 5_000_000

fn millimeters(place: [Micrometers; 3]) -> [F64; 3] {
  [F64(place[0]) / 1000.0, F64(place[1]) / 1000.0, F64(place[2]) / 1000.0]
}

// Turns the plane of two axes by plain trigonometry, with no quaternions.
fn turned(place: [F64; 3], from: Size, toward: Size, angle: F64) -> [F64; 3] {
  var moved = place
  moved[from] = place[from] * angle.cos() - place[toward] * angle.sin()
  moved[toward] = place[from] * angle.sin() + place[toward] * angle.cos()
  moved
}

test "however an item lies, a grasp on it comes back to the same point and tilt" (
  on_item: [Micrometers; 3],
  position: [Micrometers; 3],
  roll_degrees: i16,
  yaw_degrees: i16,
  lean: Tilt,
) {
  roll = F64(roll_degrees).to_radians()
  yaw = F64(yaw_degrees).to_radians()
  position_mm = millimeters(position)
  offset = turned(turned(millimeters(on_item), 1, 2, roll), 0, 1, yaw)
  leaning = turned([0.0, 0.0, -1.0], 2, 0, F64(lean).to_radians())
  (cos_roll, sin_roll) = ((roll / 2.0).cos(), (roll / 2.0).sin())
  (cos_yaw, sin_yaw) = ((yaw / 2.0).cos(), (yaw / 2.0).sin())
  rotation = Quaternion {
    x: cos_yaw * sin_roll,
    y: sin_yaw * sin_roll,
    z: sin_yaw * cos_roll,
    w: cos_yaw * cos_roll,
  }

  recorded = RecordedGrasp {
    id: "a",
    score: 1.0,
    contact_mm: [
      offset[0] + position_mm[0],
      offset[1] + position_mm[1],
      offset[2] + position_mm[2],
    ],
    approach: turned(turned(leaning, 1, 2, roll), 0, 1, yaw),
  }

  item = RecordedItem {
    product: "tea",
    pose: RecordedPose { position_mm, rotation },
    grasps: [recorded],
  }

  grasp = parsed(json.encode(Recording { items: [item] }))[0].grasp
  expect [grasp.contact.x.units, grasp.contact.y.units, grasp.contact.z.units] == on_item
  expect grasp.tilt_from(:plus_z) == lean
}

test "a recording that can't be trusted is refused" {
  expect complaint_with("tea", "coffee") == "product coffee isn't in products.json"
  expect complaint_with(`"z": 1, "w": 1`, `"z": 0, "w": 0`)
    == "the pose of tea has no valid rotation"
  expect complaint_with("[0, -2, -2]", "[0, 0, 0]") == "grasp a has an approach with no direction"
  expect complaint_with("330", "1e300") == "grasp a is too far from its item to be measured"
  expect complaint_with(`"b"`, `"a"`) == "two grasps have the id a"
  expect complaint_with("0.5", `"NaN"`).contains("items[0].grasps[0].score")
  expect complaint_with("0.5", "1e999").contains("items[0].grasps[0].score")
  expect complaint_with("contact_mm", "contact").contains("contact_mm")
}

test "no numbers make the reader panic" (pose: RecordedPose, recorded: RecordedGrasp) {
  item = RecordedItem { product: "tea", pose, grasps: [recorded] }
  _ = parsed(json.encode(Recording { items: [item] })) catch Damaged(_) { return }
}

test "huge and tiny directions mean the same as unit ones" {
  scale = each("1e-200", "1e-160", "1e160", "1e300")
  source = sample
    .replace("[0, -2, -2]", "[0, -{scale}, -{scale}]")
    .replace(`"z": 1, "w": 1`, "\"z\": {scale}, \"w\": {scale}")
  expect parsed(source)[0].grasp == parsed(sample)[0].grasp
}
