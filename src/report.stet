// Tells the operator how a scene's top choice changed.
import printf
import unicode
import ./catalog { Owner }
import ./ranking { Entry, Policy }
import ./rule_printing { degrees_text }
import ./scenes { Candidate }
import ./sheets { Rule }
import ./verdicts { Scope, Verdict }

pub data Comparison { text: Text, has_changed: Bool }

fn status(verdict: Verdict) -> Str {
  match verdict {
    :preferred(_) => "preferred"
    :allowed => "usable"
    :refused(reason) => if reason.rule.effect is :forbid { "forbidden" } else { "too tilted" }
  }
}

// Says where a rule is, as in "family cartons, line 3".
pub fn source(scope: Scope, line: Size, product: Str, policy: Policy) -> Text {
  claim every owner: Owner {
    if owner.scope == scope and policy.products.is_owner_of(owner, product) {
      result == "{owner.scope.name} {owner.name}, line {line}"
    }
  }

  owner = match scope {
    :product => Owner { scope, name: product }
    :family => policy.products.family_of(product)
      else panic("a family's rule only applies to a product that has a family")
  }

  "{owner.title()}, line {line}"
}

pub fn explain(verdict: Verdict, candidate: Candidate, policy: Policy) -> Text {
  proved require verdicts.cites_its_cause(
    verdict,
    policy.rules_for(candidate.product),
    candidate.grasp,
  )

  // It ends with the sheet and the line of the rule that the verdict cites.
  claim if verdict is :preferred(cited) | :refused(cited) {
    result.ends_with("({source(cited.scope, cited.rule.line, candidate.product, policy)})")
  }

  (:preferred(reason) | :refused(reason)) = verdict else return status(verdict)
  place = source(reason.scope, reason.rule.line, candidate.product, policy)
  :max_tilt(limit) = reason.rule.effect else return "{status(verdict)} ({place})"
  tilt = degrees_text(candidate.grasp.tilt_from(limit.side))
  "{status(verdict)}: {tilt} degrees, over {degrees_text(limit.largest)} ({place})"
}

fn id_text(candidate: Candidate) -> Text { printf.replace_control_chars(candidate.id) }

fn choice_text(top: Entry?, candidates: [Candidate]) -> Text {
  if top is some(entry) { id_text(candidates[entry.index]) } else { "no usable grasp" }
}

fn change_line(candidate: Candidate, before: Policy, after: Policy) -> Text {
  was = before.judge(candidate)
  now = after.judge(candidate)
  history = if status(was) == status(now) { "" } else { " was {status(was)}, and" }
  "  {id_text(candidate)}{history} is {explain(now, candidate, after)}\n"
}

// Overriding a family's forbidden zone or tilt limit takes a protection away, so a top choice that
// breaks either is pointed out.
fn override_notes(top: Candidate, policy: Policy) -> Text {
  rules = policy.rulebook(top.product)
  var notes = ""
  if rules.broken_family_zone(top.grasp) is some(Rule { line, .. }) {
    notes += "  note: {id_text(top)} is in a forbidden zone {overridden(line, top, policy)}"
  }

  if rules.broken_family_limit(top.grasp) is some(Rule { line, effect: :max_tilt(limit), .. }) {
    tilt = degrees_text(top.grasp.tilt_from(limit.side))
    excess = "tilts {tilt} degrees, over a limit of {degrees_text(limit.largest)}"
    notes += "  note: {id_text(top)} {excess} {overridden(line, top, policy)}"
  }

  notes
}

// How a note ends.
fn overridden(line: Size, top: Candidate, policy: Policy) -> Text {
  "({source(:family, line, top.product, policy)}) that product {top.product} overrides\n"
}

fn ranking_table(ranked: [Entry], candidates: [Candidate], policy: Policy) -> Text {
  proved require every entry in ranked { entry.is_explained(candidates, policy) }

  var rows = List<List<Text>>()
  for position, entry in ranked {
    candidate = candidates[entry.index]
    rows.push([
      if entry.is_usable() { "    {position + 1}." } else { "    -" },
      candidate.id,
      candidate.product,
      "{candidate.score}",
      explain(entry.verdict, candidate, policy),
    ])
  }

  unicode.format_table(rows, [])
}

// With `is_full`, the text ends with the whole of the new ranking.
pub fn compare(
  scene: Str,
  candidates: [Candidate],
  before: Policy,
  after: Policy,
  is_full: Bool,
) -> Comparison {
  // If the new top choice breaks a rule on its family's sheet, the text says that the product
  // overrides that rule, or another of its kind that's broken too.
  claim if ranking.top_choice(ranking.rank(candidates, after)) is some(entry) {
    top = candidates[entry.index]
    family = after.rules_for(top.product).family
    every rule in family {
      if verdicts.breaks(top.grasp, rule) {
        any cited in family {
          verdicts.breaks(top.grasp, cited)
            and (cited.effect is :forbid) == (rule.effect is :forbid)
            and result.text.contains(
              "({source(:family, cited.line, top.product, after)}) that product {top.product} overrides\n"
            )
        }
      }
    }
  }

  ranked = ranking.rank(candidates, after)
  new_top = ranking.top_choice(ranked)
  old_top = ranking.top_choice(ranking.rank(candidates, before))
  has_changed = old_top?.index != new_top?.index

  var text = "{printf.replace_control_chars(scene)}: {choice_text(old_top, candidates)}"
  if has_changed {
    text += " -> {choice_text(new_top, candidates)}\n"
    for top in [old_top, new_top] {
      if top is some(entry) { text += change_line(candidates[entry.index], before, after) }
    }
  } else {
    text += ", unchanged\n"
  }

  if new_top is some(top) { text += override_notes(candidates[top.index], after) }
  if is_full { text += ranking_table(ranked, candidates, after) }
  Comparison { text, has_changed }
}
