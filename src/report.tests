import ./samples { candidate, policy_with }

fn compared(before: Policy, after: Policy, is_full: Bool = false) -> Text {
  candidates = [
    candidate("a", "tea", 0.9, 5),
    candidate("b", "tea", 0.8, 15, tilt: 12.5),
    candidate("c", "tea", 0.25, 25),
  ]
  comparison = compare("bin", candidates, before, after, is_full)
  expect comparison.has_changed == comparison.text.contains(" -> ")
  comparison.text
}

test "a top choice that stays takes one line" {
  expect compared(policy_with("", ""), policy_with("forbid x 10..30", "")) == "bin: a, unchanged\n"
  expect compared(policy_with("forbid", ""), policy_with("", "forbid"))
    == "bin: no usable grasp, unchanged\n"
}

test "a change says what became of the old choice and the new one" {
  open = policy_with("", "")
  banned = policy_with("", "\nforbid x 0..10")
  expect compared(open, banned)
    == "bin: a -> b\n  a was usable, and is forbidden (family cartons, line 2)\n  b is usable\n"
  expect compared(banned, open) == "bin: b -> a\n  b is usable\n  a was forbidden, and is usable\n"
  expect compared(open, policy_with("forbid", ""))
    == "bin: a -> no usable grasp\n  a was usable, and is forbidden (product tea, line 1)\n"
}

test "a top choice that depends on an override is pointed out" {
  expect compared(policy_with("", ""), policy_with("prefer x 0..6", "forbid x 0..10")) == """
    bin: a, unchanged
      note: a is in a forbidden zone (family cartons, line 1) that product tea overrides

    """
}

test "the full ranking has every candidate" {
  policy = policy_with("prefer x 20..30", "max-tilt 10")
  expect compared(policy, policy, is_full: true) == """
    bin: c, unchanged
        1.  c  tea  0.25  preferred (product tea, line 1)
        2.  a  tea  0.9   usable
        -   b  tea  0.8   too tilted: 12.5 degrees, over 10 (family cartons, line 1)

    """
}

test "a recording can't send control characters to the terminal" {
  candidates = [candidate("a\u{1b}[2J", "tea", 1.0, 0)]
  text = compare("b\u{1b}", candidates, policy_with("", ""), policy_with("forbid", ""), true).text
  expect not text.contains("\u{1b}")
}
