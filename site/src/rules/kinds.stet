// The five things that a passage can be marked as.
import json { Json }

pub table Kind | label: Str             | hint: Str {
  assumption   | "Assumption"           | "Holds for the whole draft"
  temporary    | "Temporary assumption" | "Holds until a step discharges it"
  citation     | "Cited result"         | "Is proved somewhere else"
  step         | "Step"                 | "Follows from other passages"
  assertion    | "Claim"                | "A lemma, a theorem or a corollary"
}

pub Kind is Json

// Only something that's deduced can discharge a temporary assumption.
pub fn Kind.is_deduced(self) -> Bool { self is :step | :assertion }
