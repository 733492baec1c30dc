// Compares a reading that goes through revisions with a slow model of the rules under "Revisions"
// in README.md. The model moves each passage and lapses each check at once, where the page works it
// all out afresh.
import ./circle_file
import ./readings { act, next_id, survey_of }
import ./recording { Request }
import ./rules/entries { Span }
import ./rules/kinds { Kind }
import ./rules/reading { Reading }

type Topic = Int where 0 <= it < 4
type Part = first_word | whole | last_word

// Some words of the sentence that's about a topic.
data Spot { version: Int, topic: Int, part: Part }

// A version's sentences, as the last word of each by its topic, in order.
type Outline = Map<Int, Text>

type Edit = reword(Topic) | cut_or_restore(Topic) | move_to_end(Topic)
type Edits = List<Edit> where it.size <= 3

fn edited(take outline: Outline, edits: [Edit]) -> Outline {
  for change in edits {
    :reword(topic) | :cut_or_restore(topic) | :move_to_end(topic) = change
    word = copy outline.get(topic)
    if change is not :reword(_) { outline.retain((other, _) => other != topic) }
    match change {
      :reword(_) => outline[topic] = if word == "so." { "not." } else { "so." }
      :cut_or_restore(_) => if word is none { outline[topic] = "so." }
      :move_to_end(_) => outline[topic] = word else "so."
    }
  }

  outline
}

fn source_of(outline: Outline, version: Int) -> Text {
  outline.map((topic, word) => "T{topic} is {word} ").join("") + "Version {version}."
}

// A kind, with the cards that it uses and discharges.
data Look { kind: Kind, uses: List<Int>, discharges: List<Int> }

data Card {
  spot: Spot,
  kind: Kind? = none,
  marked_at: Int = 0,
  links: List<Int> = [],
  discharges: List<Int> = [],
  checks: Map<Text, Look> = Map(),
  open: List<Text> = [],
  // The cards that it shared a word with, when both last had a place.
  met: List<Int> = [],
  // It was placed in this version, on words that no other card has.
  is_placed_alone: Bool = false,
}

// A card that's been joined to another is taken out.
data Model { outlines: List<Outline>, cards: Map<Int, Card> = Map() }

fn Model.span(self, spot: Spot) -> Span {
  sources = List.filled_by(spot.version, i => source_of(@outlines[i], i + 1))
  before = sources[..spot.version - 1].sum(source => source.size + 1)
  start = before + (sources[spot.version - 1].find_bytes("T{spot.topic}") else panic("it was cut"))
  end = start + 6 + @outlines[spot.version - 1][spot.topic].size
  match spot.part {
    :first_word => Span { start, end: start + 2 }
    :whole => Span { start, end }
    :last_word => Span { start: start + 6, end }
  }
}

fn Model.span_of(self, id: Int) -> Span { @span(@cards[id].spot) }

fn Model.has_place(self, id: Int) -> Bool { @cards[id].spot.version == @outlines.size }

fn Model.marked(self) -> List<Int> {
  ids = @cards.keys().filter(id => @cards[id].kind is not none).sorted_by(id => @span_of(id))
  ids.filter(id => @has_place(id)) + ids.filter(id => not @has_place(id))
}

fn Model.share_a_word(self, a: Int, b: Int) -> Bool {
  if not (@has_place(a) and @has_place(b)) { return a == b or @cards[a].met.has(b) }
  (ours, theirs) = (@cards[a].spot, @cards[b].spot)
  ours.topic == theirs.topic
    and (ours.part == theirs.part or ours.part is :whole or theirs.part is :whole)
}

fn Model.look(self, id: Int) -> Look {
  card = @cards[id]
  kind = card.kind else panic("it isn't marked")
  discharged =
    @marked().filter(base => @cards[base].kind == :temporary and card.discharges.has(base))
  Look {
    kind,
    uses: @marked().filter(base => base != id and card.links.has(base)).sorted(),
    discharges: if kind is :step | :assertion { discharged.sorted() } else { [] },
  }
}

fn Model.lapse(edit self, id: Int) {
  @cards[id].checks.clear()
  for _, edit card in @cards {
    card.checks.retain((_, look) => not look.uses.has(id) and not look.discharges.has(id))
  }
}

fn Model.revise(edit self, edits: [Edit]) {
  before = copy self
  outline = before.outlines[before.outlines.size - 1]
  next = edited(outline, edits)
  @outlines.push(next)
  for id, card in before.cards {
    @cards[id].met = before.cards.keys().filter(other => before.share_a_word(id, other))
    @cards[id].is_placed_alone = false
    if before.has_place(id) and next.get(card.spot.topic) == outline[card.spot.topic] {
      @cards[id].spot.version += 1
    } else {
      @lapse(id)
    }
  }
}

fn Model.card_at(self, spot: Spot) -> Int? {
  @cards.keys().first_where(id => @cards[id].spot == spot)
}

fn Model.place(edit self, id: Int, spot: Spot) {
  host = @card_at(spot)
  if host == id { return }
  @lapse(id)
  @cards[id] = Card { ..@cards[id], spot, is_placed_alone: true }
  other = host else return

  guest = @cards.swap_remove(id) else panic("it's there")
  edit joined = @cards[other]
  if joined.kind is none or guest.marked_at > joined.marked_at {
    (joined.kind, joined.marked_at) = (guest.kind, guest.marked_at)
  }

  joined.links += guest.links
  joined.discharges += guest.discharges
  joined.open += guest.open
  joined.met += guest.met
  joined.is_placed_alone = false
  for _, edit card in @cards {
    card.links = card.links.map(it => if it == id { other } else { it })
    card.discharges = card.discharges.map(it => if it == id { other } else { it })
    card.met = card.met.map(it => if it == id { other } else { it })
  }
}

// A `u8` picks one of the marked passages.
type Deed =
  | remark(Kind)
  | unmark
  | link(u8)
  | unlink(u8)
  | discharge(u8)
  | check
  | uncheck
  | object
  | resolve

type Move =
  | revise(Edits)
  | mark(Topic, Part, Kind)
  | place(u8, Topic, Part)
  | do(u8, Deed, by_bo: Bool)

type Moves = List<Move> where it.size <= 30

data Game { model: Model, reading: Reading }

// The clock runs backward, so only the turns can keep the entries in order.
fn Game.record(edit self, span: Span, request: Request, by: Str = "Ann") {
  ms = -Int(@reading.entries.size)
  act(edit @reading, span, request, by: by, ms: ms)
}

fn Game.pick(self, choice: u8) -> Int? {
  marked = @model.marked()
  marked.get(Int(choice) % max(marked.size, 1))
}

fn Game.spot(self, topic: Int, part: Part) -> Spot? {
  version = @model.outlines.size
  if @model.outlines[version - 1].has(topic) { Spot { version, topic, part } } else { none }
}

// Makes the move in the model and in the reading, if the page would offer it.
fn Game.make(edit self, move: Move) {
  number = @reading.entries.size
  match move {
    :revise(edits) => {
      @model.revise(edits)
      version = @model.outlines.size
      @reading.revisions.push(source_of(@model.outlines[version - 1], version))
    }
    :mark(topic, part, kind) => {
      spot = @spot(topic, part) else return
      id = @model.card_at(spot) else number
      edit card = @model.cards.get_or_insert(id, Card { spot })
      (card.kind, card.marked_at) = (kind, number)
      @record(@model.span(spot), :mark(kind))
    }
    :place(choice, topic, part) => {
      movable =
        @model.marked().filter(id => not @model.has_place(id) or @model.cards[id].is_placed_alone)
      id = movable.get(Int(choice) % max(movable.size, 1)) else return
      spot = @spot(topic, part) else return
      origin = survey_of(@reading).strands_at(@model.span_of(id))[0].origin
      @record(@model.span(spot), :place_here(origin))
      @model.place(id, spot)
    }
    :do(choice, deed, by_bo) => {
      id = @pick(choice) else return
      by = if by_bo { "Bo" } else { "Ann" }
      request = @request_for(id, deed, by) else return
      @record(@model.span_of(id), request, by: by)
    }
  }
}

// Does the deed in the model, and returns the request that the page would make for it.
fn Game.request_for(edit self, id: Int, deed: Deed, by: Str) -> Request? {
  (before, number) = (copy self, @reading.entries.size)
  edit card = @model.cards[id]
  match deed {
    :remark(kind) => {
      (card.kind, card.marked_at) = (kind, number)
      Request.mark(kind)
    }
    :unmark => {
      if not card.open.is_empty() { return none }
      card.kind = none
      Request.unmark
    }
    :link(choice) | :unlink(choice) | :discharge(choice) => {
      base = try before.pick(choice)
      if base == id { return none }
      span = before.model.span_of(base)
      if deed is :discharge(_) {
        card.discharges.push(base)
        return Request.discharge(span)
      }

      card.links.retain(other => other != base)
      if deed is :unlink(_) { return Request.unlink(span) }
      card.links.push(base)
      Request.link(span)
    }
    :check => {
      if before.model.has_place(id) { card.checks[by] = before.model.look(id) } else { return none }
      Request.check
    }
    :uncheck => {
      _ = card.checks.swap_remove(by)
      Request.uncheck
    }
    :object => {
      card.open.push(next_id(before.reading, by))
      Request.object("Why?")
    }
    :resolve => {
      thread = try card.open.pop()
      Request.resolve(thread)
    }
  }
}

fn Game.expect_same(self) {
  (model, shown) = (@model, survey_of(@reading))
  ids = model.marked()
  expect shown.marks.map(mark => mark.span) == ids.map(id => model.span_of(id))
  for number, mark in shown.marks {
    (id, node) = (ids[number], shown.argument.nodes[number])
    (card, look) = (model.cards[id], model.look(id))
    expect Look {
      kind: node.kind,
      uses: node.uses.map(it => ids[it]).sorted(),
      discharges: node.discharges.map(it => ids[it]).sorted(),
    } == look

    expect mark.checkers().sorted()
      == card.checks.keys().filter(by => card.checks[by] == look).sorted()
    expect mark.passage.threads.filter(it => it.is_open()).map(it => it.id).sorted()
      == card.open.sorted()
    expect node.overlaps.map(it => ids[it]) == ids.filter(other => model.share_a_word(id, other))
    expect mark.address.starts_with("earlier ") == not model.has_place(id)
  }
}

// A chain of three checked sentences, the last of which discharges the first, and one word of the
// second. Then the second is reworded.
const opening: List<Move> = [
  :mark(0, :whole, :temporary), :mark(1, :whole, :step), :mark(2, :whole, :assertion),
  :do(1, :link(0), true), :do(2, :link(1), true), :do(2, :discharge(0), true),
  :do(0, :check, true), :do(1, :check, true), :do(2, :check, true),
  :mark(1, :last_word, :step), :revise([:reword(1)]),
]

test "what's carried agrees with a slow model after each act, revision and placing" (moves: Moves) {
  set_time_limit(2m)
  outline = Map.of([0, 1, 2, 3], topic => (topic, Text("so.")))
  var game = Game {
    model: Model { outlines: [outline] },
    reading: Reading { draft: source_of(outline, 1) },
  }

  for move in opening + moves {
    game.make(move)
    game.expect_same()
  }

  expect circle_file.read(circle_file.write(game.reading)) == game.reading
}
