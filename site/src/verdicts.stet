// Says in words where a passage stands, and how much rests on it.
import ./rules/argument { Standing }
import ./survey { Mark, Survey }
import ./text/english { listed }

// A passage that carries a temporary assumption is never called just "settled".
pub fn verdict_on(mark: Mark, found: Survey) -> Text {
  claim (result == "Settled") == (mark.standing is :settled and mark.supposing.is_empty())
  claim result.starts_with("Settled") == (mark.standing is :settled)

  verdict = standing_label(mark.standing)
  if mark.supposing.is_empty() { return verdict }
  "{verdict}, supposing {listed(found.marks_at(mark.supposing).map(it => it.address))}"
}

pub table standing_label(standing: Standing) -> Str {
  :doubted   => "Objected to"
  :shaded    => "Rests on a doubt"
  :circular  => "Circular"
  :unchecked => "Not checked"
  :waiting   => "Waiting on checks"
  :settled   => "Settled"
}

// As in "Holds up 8 passages (3 claims)".
pub fn reach_of(mark: Mark, found: Survey) -> Text {
  held_up = found.argument.held_up_by(mark.number)
  claims = held_up.count(number => found.marks[number].is_claim())
  if held_up.is_empty() { return "Holds up nothing else" }
  if claims == held_up.size { return "Holds up {claims.with_noun("claim", "claims")}" }

  passages = "Holds up {held_up.size.with_noun("passage", "passages")}"
  if claims == 0 { passages } else { "{passages} ({claims.with_noun("claim", "claims")})" }
}
