import ./argument { Node }
import ./kinds { Kind }

// Each passage is its kind and what it uses.
fn outline(passages: [(Kind, List<Int>)], goal: Int) -> Text {
  nodes = passages.map(((kind, uses)) => Node { kind, uses })
  sections = sections_of(Argument(nodes), goal).map(section => {
    heading = match section.heading {
      :given => Text("Given")
      :proof_of(head) => "Proof of {head}"
      :statement(head) => "Claim {head}"
      :leading_to(head) => "Leading to {head}"
    }

    "{heading}: {section.passages.map(passage => "{passage}").join(" ")}"
  })

  sections.join("; ")
}

test "a proof that's broken off for a lemma is put together again, after the lemma's" {
  expect outline(
    [
      (:assertion, [3]), (:step, []), (:step, [4]), (:step, [1, 2]),
      (:assertion, [5]), (:step, [6]), (:citation, []),
    ],
    0,
  ) == "Given: 6; Proof of 4: 5 4; Proof of 0: 1 2 3 0"
}

test "a claim that rests only on claims and on what's given has no proof" {
  expect outline([(:assumption, []), (:assertion, [0]), (:assertion, [0, 1])], 2)
    == "Given: 0; Claim 1: 1; Claim 2: 2"
}

expect outline([(:assertion, [])], 0) == "Claim 0: 0"
expect outline([(:temporary, [])], 0) == "Leading to 0: 0"
expect outline([(:citation, [1]), (:assumption, [])], 0) == "Given: 1 0"

test "a step that two proofs share is in the first, and the second is still a proof" {
  expect outline([(:assertion, [1]), (:step, []), (:assertion, [1]), (:step, [0, 2])], 3)
    == "Proof of 0: 1 0; Proof of 2: 2; Leading to 3: 3"
}

test "a cited result that rests on a lemma is given straight after it" {
  expect outline(
    [
      (:citation, [1]),
      (:assertion, []),
      (:assertion, []),
      (:assertion, [0, 2, 4]),
      (:assumption, []),
    ],
    3,
  ) == "Given: 4; Claim 1: 1; Given: 0; Claim 2: 2; Claim 3: 3"
}

test "a cited result that rests on a step stays inside the proof that needs them both" {
  expect outline([(:assertion, [2]), (:step, []), (:citation, [1])], 0) == "Proof of 0: 1 2 0"
}

test "an exported cited result comes after the claims and the steps that it rests on" {
  expect outline([(:citation, [1]), (:assertion, [])], 0) == "Claim 1: 1; Given: 0"
  expect outline([(:citation, [1]), (:step, [])], 0) == "Leading to 0: 1 0"
}

test "each claim of a loop closes its own proof" {
  expect outline([(:assertion, [1]), (:step, [2]), (:assertion, [3]), (:step, [0])], 0)
    == "Proof of 0: 1 0; Proof of 2: 3 2"
}

test "a step that a loop rests on comes before all of the loop" {
  expect outline(
    [(:assertion, [1]), (:step, [2]), (:assertion, [4]), (:step, []), (:step, [0, 3])],
    0,
  ) == "Proof of 0: 3 1 0; Proof of 2: 4 2"
}

test "an assumption that's only in a loop with a step is still given first" {
  expect outline([(:assertion, [1]), (:step, [2]), (:assumption, [1])], 0)
    == "Given: 2; Proof of 0: 1 0"
}
