// Compares all that's said about a reading with a slow model, which is written from README.md and
// calls none of the rules. It also watches the wording and the lists that have no claims.
import ./circle_file
import ./excerpt { Excerpt }
import ./rules/entries { Act, Span }
import ./rules/kinds { Kind }
import ./rules/reading { Reading }
import ./survey { Mark, Survey }
import ./text/draft

const source = "One. Two. Three. Four."
const spans: List<Span> = draft.parse(source).sentences()
const addresses: List<Text> = ["1a", "1b", "1c", "1d"]

type Place = Int where 0 <= it < 4
type Member = ann | bo

type Move =
  | mark(Kind)
  | unmark
  | link(Place)
  | unlink(Place)
  | discharge(Place)
  | undischarge(Place)
  | check
  | uncheck
  | object
  | resolve
  | reopen

type Moves = List<(Member, Place, Move)> where it.size <= 30

// A kind, with the links and the discharges that count.
data Look { kind: Kind, uses: List<Int>, discharges: List<Int> }

data Card {
  kind: Kind? = none,
  links: List<Int> = [],
  discharges: List<Int> = [],
  checks: Map<Text, Look> = Map(),
  open: List<Text> = [],
  resolved: List<Text> = [],
}

data Model { cards: List<Card> }

fn Model.marked(self) -> List<Int> { [0, 1, 2, 3].filter(place => @cards[place].kind is not none) }

fn Model.look(self, place: Int) -> Look {
  card = @cards[place]
  kind = card.kind else panic("it isn't marked")
  Look {
    kind,
    uses: @marked().filter(base => base != place and card.links.has(base)),
    discharges: @marked().filter(base => {
      kind is :step | :assertion and @cards[base].kind == :temporary and card.discharges.has(base)
    }),
  }
}

fn Model.checkers(self, place: Int) -> List<Text> {
  checks = @cards[place].checks
  checks.keys().filter(name => checks[name] == @look(place)).sorted()
}

// What's reached by one link or more. Four rounds are enough for four passages.
fn Model.beneath(self, top: Int) -> List<Int> {
  var found = @look(top).uses
  for _ in 0..4 {
    found = @marked().filter(base => found.has(base) or found.any(it => @look(it).uses.has(base)))
  }

  found
}

fn Model.needed(self, top: Int) -> List<Int> {
  @marked().filter(base => base == top or @beneath(top).has(base))
}

fn Model.carries(self, top: Int, assumption: Int, links_left: Int = 4) -> Bool {
  if top == assumption { return true }
  if links_left == 0 or @look(top).discharges.has(assumption) { return false }
  @look(top).uses.any(next => @carries(next, assumption, links_left: links_left - 1))
}

fn Model.is_doubted(self, place: Int) -> Bool { not @cards[place].open.is_empty() }

fn Model.is_circular(self, place: Int) -> Bool { @beneath(place).has(place) }

fn Model.standing(self, top: Int) -> Text {
  needed = @needed(top)
  if @is_doubted(top) { return "Objected to" }
  if needed.any(base => @is_doubted(base)) { return "Rests on a doubt" }
  if needed.any(base => @is_circular(base)) { return "Circular" }
  if @checkers(top).is_empty() { return "Not checked" }
  if needed.any(base => @checkers(base).is_empty()) { "Waiting on checks" } else { "Settled" }
}

fn Model.verdict(self, top: Int) -> Text {
  supposed = @marked().filter(base => {
    base != top and @cards[base].kind == :temporary and @carries(top, base)
  })

  match named(supposed) {
    [] => @standing(top)
    [a] => "{@standing(top)}, supposing {a}"
    [a, b] => "{@standing(top)}, supposing {a} and {b}"
    [a, b, c, ..] => "{@standing(top)}, supposing {a}, {b} and {c}"
  }
}

// Makes the move in the model, and returns the act that the page would record for it, if it offers
// one. `id` is the new entry's.
fn Model.make(edit self, by: Member, place: Place, move: Move, id: Str) -> Act? {
  if @cards[place].kind is none and move is not :mark(_) { return none }
  look = if move is :check { some(@look(place)) } else { none }
  edit card = @cards[place]
  match move {
    :mark(kind) => {
      card.kind = kind
      Act.mark(kind)
    }
    :unmark => {
      if card.open.is_empty() { card.kind = none }
      Act.unmark
    }
    :link(base) => {
      card.links.push(base)
      Act.link(spans[base])
    }
    :unlink(base) => {
      card.links.retain(other => other != base)
      Act.unlink(spans[base])
    }
    :discharge(base) => {
      card.discharges.push(base)
      Act.discharge(spans[base])
    }
    :undischarge(base) => {
      card.discharges.retain(other => other != base)
      Act.undischarge(spans[base])
    }
    :check => {
      card.checks[by.name] = try look
      Act.check(try basis_seen(look))
    }
    :uncheck => {
      _ = card.checks.swap_remove(by.name)
      Act.uncheck
    }
    :object => {
      card.open.push(id)
      Act.object("Doubt {id}")
    }
    :resolve => {
      thread = try card.open.pop()
      card.resolved.push(thread)
      Act.resolve(thread)
    }
    :reopen => {
      thread = try card.resolved.pop()
      card.open.push(thread)
      Act.reopen(thread)
    }
  }
}

fn basis_seen(look: Look?) -> entries.Basis? {
  seen = try look
  entries.Basis {
    kind: seen.kind,
    uses: seen.uses.map(place => spans[place]),
    discharges: seen.discharges.map(place => spans[place]),
  }
}

fn named(places: [Int]) -> List<Text> { places.map(place => addresses[place]) }

fn addresses_of(marks: [Mark]) -> List<Text> { marks.map(mark => mark.address) }

fn expect_same(model: Model, reading: Reading) {
  text = draft.parse(source)
  shown = Survey.of(reading, text)
  expect addresses_of(shown.marks) == named(model.marked())

  for top in model.marked() {
    mark = shown.find(spans[top]) else panic("it should be marked")
    expect shown.verdict(mark) == model.verdict(top)
    expect mark.checkers().sorted() == model.checkers(top)
    expect (mark.checkers() + mark.lapsed_checkers()).sorted()
      == model.cards[top].checks.keys().sorted()

    needed = model.needed(top)
    others = needed.filter(base => base != top)
    obstacles = shown.obstacles(mark)
    expect addresses_of(obstacles.doubted) == named(others.filter(base => model.is_doubted(base)))
    expect addresses_of(obstacles.circular) == named(needed.filter(base => model.is_circular(base)))
    expect addresses_of(obstacles.unchecked)
      == named(others.filter(base => model.checkers(base).is_empty()))

    excerpt = Excerpt.of(mark, shown, text)
    expect addresses_of(excerpt.items.map(item => item.mark)).sorted() == named(needed)
    quoted = excerpt.markdown(text).lines().filter_map(line => line.cut_text("objects: Doubt ").1)
    expect quoted.map(id => Text(id)).sorted()
      == needed.flat_map(base => model.cards[base].open).sorted()
  }

  doubts = model.marked().filter(place => model.is_doubted(place))
  ranked = doubts.sorted_by(base => -model.marked().count(top => model.needed(top).has(base)))
  expect addresses_of(shown.marks_at(shown.doubts.map(doubt => doubt.passage))) == named(ranked)

  claims = model.marked().filter(place => model.cards[place].kind == :assertion)
  assumed = model.marked().filter(place => model.look(place).kind is :assumption | :temporary)
  unused = assumed.filter(base => not claims.any(top => model.needed(top).has(base)))
  expect addresses_of(shown.marks_at(shown.unused)) == named(unused)

  looped = Set.of(shown.loops.flat_map(found => addresses_of(shown.marks_at(found)))).keys()
  expect looped.sorted() == named(model.marked().filter(place => model.is_circular(place)))
}

// A temporary assumption, two steps and a claim, each resting on the one before, and all checked.
const opening: List<(Member, Place, Move)> = [
  (:ann, 0, :mark(:temporary)), (:ann, 1, :mark(:step)), (:ann, 2, :mark(:step)),
  (:ann, 3, :mark(:assertion)),
  (:ann, 1, :link(0)), (:ann, 2, :link(1)), (:ann, 3, :link(2)),
  (:bo, 0, :check), (:bo, 1, :check), (:bo, 2, :check), (:bo, 3, :check),
]

test "the survey and the export agree with a slow model after each act" (moves: Moves) {
  var model = Model { cards: List.filled(4, Card {}) }, reading = Reading { draft: source }
  for number, (by, place, move) in opening + moves {
    act = model.make(by, place, move, "{number}") else continue

    // The clock runs backward, so only the turns can keep the entries in order.
    reading.record(spans[place], act, "{number}", by.name, Moment.from_ms(-number))
    expect_same(model, reading)
  }

  expect circle_file.read(circle_file.write(reading)) == reading
}
