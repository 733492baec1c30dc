import ./sample/sample { sample_reading }
import ./samples { mended }

// The sample's second version, in which "earlier 12c" needs a place. 13b and 4b are also called
// "Lemma 2", and 8b is called "3a".
const texts = Versions.of(sample_reading.draft, revisions: [mended])
const found = renamed([("13b", "LEMMA 2"), ("4b", "Lemma 2"), ("8b", "3a")])

fn renamed(names: [(Str, Str)]) -> Survey {
  var reading = copy sample_reading
  marks = Survey.of(reading, Versions.of(reading.draft)).marks
  for (address, name) in names {
    mark = marks.first_where(it => it.address == address) else panic("it isn't marked")
    reading.record(mark.span, :rename(name), address, "Ada", Moment.from_ms(0))
  }

  reading.revisions.push(mended)
  Survey.of(reading, texts)
}

fn addresses_of(marks: [Mark]) -> List<Text> { marks.map(mark => mark.address) }

fn nearest_first(marks: [Mark], top: Mark) -> List<Mark> {
  marks.sorted_by(mark => (mark.number - top.number).abs())
}

test "whatever address or name is typed, Enter links a passage that has it, or else nothing" {
  set_time_limit(2m)
  names = found.marks.filter(mark => mark.is_named).map(mark => mark.title.upper_ascii())
  typed = each(addresses_of(found.marks) + names)
  at_address = found.marks.filter(mark => mark.address == typed.lower_ascii())
  named =
    found.marks.filter(mark => mark.is_named and mark.title.upper_ascii() == typed.upper_ascii())
  for top in found.marks {
    meant = (at_address + nearest_first(named, top)).filter(mark => {
      mark.span != top.span and not top.basis.uses.has(mark.span)
    })

    results = results_for(" {typed} ", top, found, texts)
    expect results.first_choice()?.address == meant.first()?.address
    expect addresses_of(results.offered).starts_with(addresses_of(meant))
    others = results.offered[meant.size..]
    expect addresses_of(others)
      == addresses_of(nearest_first(others.sorted_by(it => it.number), top))
  }
}

test "an address is only found from the first digit of its number" {
  (paragraph, letter) = (each(0..=9), each("a", "c"))
  typed = "{paragraph}{letter}"
  top = found.marks.first_where(mark => mark.address == "22a") else panic("it isn't marked")
  expect results_for(typed, top, found, texts).offered
    .all(mark => { mark.address == typed or mark.title == typed })
}

test "the rest are found by part of an address, a name, a kind or their words" {
  (typed, meant) = each(
    ("12c", "earlier 12c"),
    ("14", "14b 14a"),
    ("7a lemma", "7a"),
    ("temporary", "23a"),
    ("ROUTINE", "13e"),
  )

  top = found.marks.first_where(mark => mark.address == "22a") else panic("it isn't marked")
  expect addresses_of(results_for(typed, top, found, texts).offered).join(" ") == meant
}

test "the notice says why each passage that was meant can't be linked" {
  (selected, typed, notice) = each(
    ("10a", "8a", "8a is already used."),
    ("5a", "lemma 1", "Lemma 1 (5a) is the selected passage."),
    ("10a", "3a", ""),
    ("10a", "3c", ""),
    ("10a", "step", ""),
    ("10a", "", ""),
  )

  top = found.marks.first_where(mark => mark.address == selected) else panic("it isn't marked")
  expect (results_for(typed, top, found, texts).notice else "") == notice
}
