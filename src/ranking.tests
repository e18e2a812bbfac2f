import ./samples { candidate, policy_with }

fn order(candidates: [Candidate], policy: Policy) -> Text {
  rank(candidates, policy)
    .map(entry => {
      id = candidates[entry.index].id
      if entry.is_usable() { id } else { "({id})" }
    })
    .join(" ")
}

test "preferred grasps come first and refused ones last, each by score" {
  candidates = [
    candidate("a", "tea", 0.5, 15),
    candidate("b", "tea", 0.1, 25),
    candidate("c", "tea", 0.9, 5),
    candidate("d", "tea", 0.2, 25),
    candidate("e", "tea", 0.7, 15),
  ]
  expect order(candidates, policy_with("", "")) == "c e a d b"
  expect order(candidates, policy_with("prefer x 20..30", "forbid x 0..10")) == "d b e a (c)"
}

test "ties keep their recorded order, even between zero and minus zero" {
  candidates = [
    candidate("z", "tea", -0.0, 0),
    candidate("a", "tea", 0.0, 0),
    candidate("m", "tea", -0.0, 0),
  ]
  expect order(candidates, policy_with("", "")) == "z a m"
}

test "rules reach their own product or family, and no other" {
  candidates = [
    candidate("a", "tea", 3.0, 0),
    candidate("b", "cereal", 2.0, 0),
    candidate("c", "cartons", 1.0, 0),
  ]
  expect order(candidates, policy_with("forbid", "")) == "b c (a)"
  expect order(candidates, policy_with("", "forbid")) == "c (a) (b)"
  expect order(candidates, policy_with("prefer", "forbid")) == "a c (b)"
}

test "there's no top choice when nothing is usable" {
  expect top_choice(rank([], policy_with("", ""))) is none
  expect top_choice(rank([candidate("a", "tea", 1.0, 0)], policy_with("forbid", ""))) is none
}
