// Shows a product's rules as they're placed for it, and how they bear on its recorded grasps.
import printf
import ./ranking { Policy }
import ./report
import ./rule_printing { length_text }
import ./scenes { Candidate }
import ./verdicts { Reason, Verdict }

// How many of the product's grasps are in a rule's box, and how many verdicts cite the rule.
data Tally { reason: Reason, holds: Int = 0, decides: Int = 0 }

pub type Survey { product: Text, tallies: List<Tally>, grasps: Int = 0, grasp_lines: Text = "" }

pub fn Survey.new(product: Str, policy: Policy) -> Survey {
  // The rules that are shown are the very ones that rank the product's grasps.
  claim result.tallies.map(tally => tally.reason.rule)
    == policy.rules_for(product).product + policy.rules_for(product).family

  rules = policy.rulebook(product)
  own = rules.product.rules.map(rule => Tally { reason: Reason { scope: :product, rule } })
  inherited = rules.family.rules.map(rule => Tally { reason: Reason { scope: :family, rule } })
  Survey { product, tallies: own + inherited }
}

fn cites(verdict: Verdict, reason: Reason) -> Bool {
  verdict is :preferred(cited) | :refused(cited) and cited == reason
}

fn grasp_line(scene: Str, candidate: Candidate, policy: Policy) -> Text {
  at = candidate.grasp.contact
  name = printf.replace_control_chars("{scene} {candidate.id}")
  place = "x {length_text(at.x)} y {length_text(at.y)} z {length_text(at.z)}"
  "  {name} at {place}: {report.explain(policy.judge(candidate), candidate, policy)}\n"
}

// With `is_full`, each of the product's grasps also gets a line.
pub fn Survey.add_scene(
  edit self,
  scene: Str,
  candidates: [Candidate],
  policy: Policy,
  is_full: Bool,
) {
  for candidate in candidates {
    if candidate.product != @product { continue }

    verdict = policy.judge(candidate)
    @grasps += 1
    for edit tally in @tallies {
      if not tally.reason.rule.zone.contains(candidate.grasp.contact) { continue }
      tally.holds += 1
      if cites(verdict, tally.reason) { tally.decides += 1 }
    }

    if is_full { @grasp_lines += grasp_line(scene, candidate, policy) }
  }
}

pub fn Survey.text(self, policy: Policy) -> Text {
  size = if policy.products.extent_of(@product) is some(extent) {
    rule_printing.zone_words(extent.zone()).join(" ")
  } else {
    "no extent"
  }

  var text = "{@product}: {size}; {@grasps.with_noun("grasp")}\n"
  for Tally { reason, holds, decides } in @tallies {
    place = report.source(reason.scope, reason.rule.line, @product, policy)
    counts = "holds {holds.with_commas()}, decides {decides.with_commas()}"
    text += "{place}: {rule_printing.rule_text(reason.rule)}; {counts}\n"
  }

  text + @grasp_lines
}
