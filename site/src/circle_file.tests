import ./rules/entries { Span }
import ./sample/sample { sample_reading }

expect read(write(sample_reading)) == sample_reading
expect read(`{"draft": ""}`) is none and read("# A draft") is none

test "a file whose entries don't fit its draft is refused" {
  var adrift = copy sample_reading, doubled = copy sample_reading
  adrift.entries[0].passage = Span { start: 90_000, end: 90_010 }
  doubled.entries.push(doubled.entries[0])
  expect read(write(adrift)) is none and read(write(doubled)) is none
}
