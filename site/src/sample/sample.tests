const found = Survey.of(sample_reading, Versions.of(source))

fn addresses(numbers: [Int]) -> Text { found.marks_at(numbers).map(mark => mark.address).join(" ") }

test "the sample has three doubts of different weights" {
  expect found.doubts.map(doubt => (addresses([doubt.passage]), addresses(doubt.held_up)))
    == [("12c", "2a 11a 12d 12e 13d 13f 15a 16a"), ("13e", "2a 13f 15a 16a"), ("23b", "22a")]
}

test "the sample has one of each kind of loose end" {
  expect found.loops.map(addresses) == ["18a 19a 20a 21a"]
  expect addresses(found.unused) == "3b"
  expect found.suppositions.map(it => addresses(it.escapes)) == ["", "", "22a"]
}
