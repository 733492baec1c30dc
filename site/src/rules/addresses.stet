// Passages that begin in the same sentence are 7b, 7b′, 7b′′ and so on. They go by the order in
// which they came there, and a removed one keeps its place, since any of them may have been quoted.
import ../text/draft { Draft }
import ../text/versions { Versions }
import ./entries { Entry, Span }
import ./replaying
import ./trails { Placing, Trail }

// Some words that have an address. `at` is where in the history they were given it. While only one
// passage has ever been on them, `guest` is the words that it came from.
data Seat { span: Span, at: Int, guest: Span? }

// The address of each passage in each version that it has stood in.
pub fn addresses_of(
  history: [Entry],
  followed: Map<Span, Trail>,
  texts: Versions,
) -> Map<Span, Text> {
  claim if texts.count() == 1 {
    are_addresses_of(replaying.spans_in(history), texts.latest().text, result)
  }

  var addresses = Map<Span, Text>(), seats = List<Seat>()
  for version in 1..texts.count() + 1 {
    invariant if version == 1 { seats.is_empty() }
    invariant if texts.count() == 1 and version > 1 {
      are_addresses_of(replaying.spans_in(history), texts.latest().text, addresses)
    }

    seats = seats_in(version, seats, history, followed, texts)
    give(edit addresses, seats.map(seat => seat.span), texts.all[version - 1].text)
  }

  addresses
}

// `before` has the seats of the version before. Those that are unchanged keep their order.
fn seats_in(
  version: Int,
  before: [Seat],
  history: [Entry],
  followed: Map<Span, Trail>,
  texts: Versions,
) -> List<Seat> {
  claim result.all_distinct(seat => seat.span)
  claim if texts.count() == 1 and version == 1 and before.is_empty() {
    result.map(seat => seat.span) == replaying.spans_in(history)
  }

  var waiting = Map<Int, List<Span>>()
  for seat in before { waiting.get_or_insert(seat.at, []).push(seat.span) }

  var seats = List<Seat>()
  for at, entry in history {
    invariant seats.all_distinct(seat => seat.span)
    invariant if texts.count() == 1 and version == 1 and before.is_empty() {
      seats.map(seat => seat.span) == replaying.spans_in(history[..at])
    }

    for from in waiting.get(at) else [] {
      if texts.carry(from, version) is some(span) {
        sit(edit seats, Seat { span, at, guest: from })
      }
    }

    if texts.number_of(entry.passage) == version {
      sit(edit seats, Seat { span: entry.passage, at, guest: none })
    } else if trails.placing_by(entry, version, followed) is some(placing) {
      place(edit seats, placing, at, texts.all[version - 1].text)
    }
  }

  seats
}

fn sit(edit seats: List<Seat>, wanted: Seat) {
  spec spans = (old seats).map(seat => seat.span)
  claim seats.map(seat => seat.span)
    == if spans.has(wanted.span) { spans } else { spans + [wanted.span] }
  claim if (old seats).all_distinct(seat => seat.span) { seats.all_distinct(seat => seat.span) }

  if edit seats.first_where(seat => seat.span == wanted.span) is some(seat) {
    if seat.guest != wanted.guest { seat.guest = none }
  } else {
    seats.push(wanted)
  }
}

// A passage that's placed again in the same sentence takes its address along, if that's its own.
fn place(edit seats: List<Seat>, placing: Placing, at: Int, text: Draft) {
  // Each seat keeps its address, and only the placed passage's own may change its words.
  claim seats.size >= (old seats).size and every i, seat in old seats {
    text.address_of(seats[i].span) == text.address_of(seat.span)
      and (seats[i].span == seat.span or seat.guest == placing.from)
  }

  claim if (old seats).all_distinct(seat => seat.span) { seats.all_distinct(seat => seat.span) }

  if not seats.any(seat => seat.span == placing.to) {
    sentence = text.address_of(placing.to)
    if edit seats.last_where(
      seat => seat.guest == placing.from and text.address_of(seat.span) == sentence
    ) is some(seat) {
      seat.span = placing.to
    }
  }

  sit(edit seats, Seat { span: placing.to, at, guest: placing.from })
}

fn give(edit addresses: Map<Span, Text>, spans: [Span], text: Draft) {
  claim if spans.all_distinct(span => span) { are_addresses_of(spans, text, addresses) }

  var counts = Map<Text, Int>()
  for at, span in spans {
    invariant if spans.all_distinct(it => it) { are_addresses_of(spans[..at], text, addresses) }
    invariant every sentence: Text {
      (counts.get(sentence) else 0) == count_in(sentence, spans[..at], text)
    }

    address = text.address_of(span)
    edit count = counts.get_or_insert(address, 0)
    addresses[span] = address + "′".repeat(count)
    count += 1
  }
}

// Each has its sentence's address, with a prime for each earlier one that begins in that sentence.
pub spec fn are_addresses_of(spans: [Span], text: Draft, addresses: Map<Span, Text>) -> Bool {
  every i, span in spans { addresses.get(span) == address_after(spans[..i], span, text) }
}

spec fn address_after(earlier: [Span], span: Span, text: Draft) -> Text {
  text.address_of(span) + "′".repeat(count_in(text.address_of(span), earlier, text))
}

spec fn count_in(sentence: Text, spans: [Span], text: Draft) -> Int {
  spans.count(span => text.address_of(span) == sentence)
}

// What a passage goes by. An earlier address mustn't be mistaken for one of this version's, or for
// one of another earlier version's.
pub fn labelled(address: Str, span: Span, texts: Versions) -> Text {
  claim if texts.is_earlier(span) { result.starts_with("earlier ") } else { result == address }

  version = texts.number_of(span)
  if version == texts.count() { return address }
  if version == texts.count() - 1 {
    "earlier {address}"
  } else {
    "earlier {address} (version {version})"
  }
}
