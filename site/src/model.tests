// Compares all that's said about a reading with a slow model, which is written from README.md and
// calls none of the rules. It also watches the wording and the lists that have no claims.
import ./circle_file
import ./distances { distances_from }
import ./excerpt { Excerpt }
import ./rules/entries { Act, Span }
import ./rules/kinds { Kind }
import ./rules/reading { Reading }
import ./survey { Mark, Survey }
import ./text/versions { Versions }
import ./verdicts { verdict_on }

const source = "One. Two three. Four. Five."

// The words that can be marked, in the draft's order, and the sentence that each begins in.
const quotes: List<Text> = ["One.", "Two", "Two three.", "three. Four.", "Four.", "Five."]
const sentences: List<Text> = ["1a", "1b", "1b", "1b", "1c", "1d"]
const spans: List<Span> = quotes.map(quote => span_of(quote))

fn span_of(quote: Str) -> Span {
  start = source.find_bytes(quote) else panic("it isn't in the draft")
  Span { start, end: start + quote.size }
}

fn share_a_word(a: Int, b: Int) -> Bool {
  quotes[a].words().list().any(word => quotes[b].words().list().has(word))
}

type Place = Int where 0 <= it < 6
type Member = ann | bo

type Move =
  | mark(Kind)
  | unmark(is_old: Bool)
  | link(Place)
  | unlink(Place, is_old: Bool)
  | discharge(Place)
  | undischarge(Place)
  | check
  | uncheck
  | object
  | resolve
  | reopen

type Moves = List<(Member, Place, Move)> where it.size <= 30

// A kind, with the links and the discharges that count.
data Look { kind: Kind, uses: List<Int>, discharges: List<Int> }

data Card {
  kind: Kind? = none,
  // The kind that it comes back with, if it's given a link that its remover hadn't seen.
  removed_kind: Kind? = none,
  links: List<Int> = [],
  discharges: List<Int> = [],
  checks: Map<Text, Look> = Map(),
  open: List<Text> = [],
  resolved: List<Text> = [],
}

// `arrivals` has the places in the order that they were first marked. Here everyone sees each
// entry at once, and `ids` has them all.
data Model { cards: List<Card>, arrivals: List<Int> = [], ids: List<Text> = [] }

fn Model.marked(self) -> List<Int> {
  @arrivals.filter(place => @cards[place].kind is not none).sorted()
}

fn Model.address(self, place: Int) -> Text {
  rivals = @arrivals.filter(other => sentences[other] == sentences[place])
  sentences[place] + "′".repeat(rivals.find(place) else panic("it was never marked"))
}

fn Model.named(self, places: [Int]) -> List<Text> { places.map(place => @address(place)) }

fn Model.look(self, place: Int) -> Look {
  card = @cards[place]
  kind = card.kind else panic("it isn't marked")
  Look {
    kind,
    uses: @marked().filter(base => base != place and card.links.has(base)),
    discharges: @marked().filter(base => {
      kind is :step | :assertion and @cards[base].kind == :temporary and card.discharges.has(base)
    }),
  }
}

fn Model.checkers(self, place: Int) -> List<Text> {
  checks = @cards[place].checks
  checks.keys().filter(name => checks[name] == @look(place)).sorted()
}

// What's reached by one link or more. A round for each passage is enough.
fn Model.beneath(self, top: Int) -> List<Int> {
  var found = @look(top).uses
  for _ in quotes {
    found = @marked().filter(base => found.has(base) or found.any(it => @look(it).uses.has(base)))
  }

  found
}

fn Model.needed(self, top: Int) -> List<Int> {
  @marked().filter(base => base == top or @beneath(top).has(base))
}

fn Model.carries(self, top: Int, assumption: Int, links_left: Int = 6) -> Bool {
  if top == assumption { return true }
  if links_left == 0 or @look(top).discharges.has(assumption) { return false }
  @look(top).uses.any(next => @carries(next, assumption, links_left: links_left - 1))
}

fn Model.is_doubted(self, place: Int) -> Bool { not @cards[place].open.is_empty() }

// Only a passage's own open objection crosses an overlap.
fn Model.rests_on(self, top: Int, base: Int) -> Bool {
  @needed(top).any(used => used == base or (@is_doubted(base) and share_a_word(used, base)))
}

// The objections that an export of these places quotes under one of them.
fn Model.quoted_under(self, place: Int, exported: [Int]) -> List<Text> {
  outside = @marked().filter(other => not exported.has(other) and share_a_word(place, other))
  @cards[place].open.map(id => "objects: Doubt {id}") + outside.flat_map(other => {
    @cards[other].open.map(id => "objects to {@address(other)}: Doubt {id}")
  })
}

fn Model.is_circular(self, place: Int) -> Bool { @beneath(place).has(place) }

fn Model.standing(self, top: Int) -> Text {
  needed = @needed(top)
  if @is_doubted(top) { return "Objected to" }
  if @marked().any(base => @is_doubted(base) and @rests_on(top, base)) { return "Rests on a doubt" }
  if needed.any(base => @is_circular(base)) { return "Circular" }
  if @checkers(top).is_empty() { return "Not checked" }
  if needed.any(base => @checkers(base).is_empty()) { "Waiting on checks" } else { "Settled" }
}

fn Model.verdict(self, top: Int) -> Text {
  supposed = @marked().filter(base => {
    base != top and @cards[base].kind == :temporary and @carries(top, base)
  })

  var names = @named(supposed)
  last = names.pop() else return @standing(top)
  before = if names.is_empty() { Text("") } else { "{names.join(", ")} and " }
  "{@standing(top)}, supposing {before}{last}"
}

// Makes the move in the model, and returns the act that the page would record for it, if it offers
// one. `id` is the new entry's.
fn Model.make(edit self, by: Member, place: Place, move: Move, id: Str) -> Act? {
  if @cards[place].kind is none and move is not :mark(_) { return none }
  look = if move is :check { some(@look(place)) } else { none }
  if not @arrivals.has(place) { @arrivals.push(place) }
  edit card = @cards[place]
  match move {
    :mark(kind) => {
      card.kind = kind
      Act.mark(kind)
    }
    :unmark(is_old) => {
      if card.open.is_empty() {
        (card.kind, card.removed_kind) = (none, if is_old { none } else { card.kind })
      }

      if is_old { Act.old_unmark } else { Act.unmark_seen(@ids) }
    }
    :link(base) => {
      card.links.push(base)
      if @cards[base].kind is none { @cards[base].kind = @cards[base].removed_kind }
      Act.link(spans[base])
    }
    :unlink(base, is_old) => {
      card.links.retain(other => other != base)
      if is_old { Act.old_unlink(spans[base]) } else { Act.unlink_seen(spans[base], @ids) }
    }
    :discharge(base) => {
      card.discharges.push(base)
      Act.discharge(spans[base])
    }
    :undischarge(base) => {
      card.discharges.retain(other => other != base)
      Act.undischarge(spans[base])
    }
    :check => {
      card.checks[by.name] = try look
      Act.check(try basis_seen(look))
    }
    :uncheck => {
      _ = card.checks.swap_remove(by.name)
      Act.uncheck
    }
    :object => {
      card.open.push(id)
      Act.object("Doubt {id}")
    }
    :resolve => {
      thread = try card.open.pop()
      card.resolved.push(thread)
      Act.resolve_seen(thread, @ids)
    }
    :reopen => {
      thread = try card.resolved.pop()
      card.open.push(thread)
      Act.reopen_seen(thread, @ids)
    }
  }
}

fn basis_seen(look: Look?) -> entries.Basis? {
  seen = try look
  entries.Basis {
    kind: seen.kind,
    uses: seen.uses.map(place => spans[place]),
    discharges: seen.discharges.map(place => spans[place]),
  }
}

fn addresses_of(marks: [Mark]) -> List<Text> { marks.map(mark => mark.address) }

fn expect_same(model: Model, reading: Reading) {
  texts = Versions.of(source)
  shown = Survey.of(reading, texts)
  expect addresses_of(shown.marks) == model.named(model.marked())

  doubts = model.marked().filter(place => model.is_doubted(place))
  for top in model.marked() {
    mark = shown.find(spans[top]) else panic("it should be marked")
    expect verdict_on(mark, shown) == model.verdict(top)
    expect mark.checkers().sorted() == model.checkers(top)
    expect (mark.checkers() + mark.checkers_before_change()).sorted()
      == model.cards[top].checks.keys().sorted()

    needed = model.needed(top)
    others = needed.filter(base => base != top)
    obstacles = shown.obstacles(mark)
    expect addresses_of(obstacles.doubted)
      == model.named(doubts.filter(base => base != top and model.rests_on(top, base)))
    expect addresses_of(obstacles.circular)
      == model.named(needed.filter(base => model.is_circular(base)))
    expect addresses_of(obstacles.unchecked)
      == model.named(others.filter(base => model.checkers(base).is_empty()))

    excerpt = Excerpt.of(mark, shown, texts)
    expect addresses_of(excerpt.sections.flat_map(it => it.items.map(item => item.mark))).sorted()
      == model.named(needed).sorted()
    for part in excerpt.markdown(texts).split_text("\n\n**").list()[1..] {
      base = needed.first_where(it => part.starts_with("{model.address(it)} ")) else panic("extra")
      quoted = part.lines().filter_map(line => line.strip_prefix("> ")?.cut(' ').1)
      expect quoted.map(line => Text(line)).sorted() == model.quoted_under(base, needed).sorted()
    }

    reached = model.marked().filter(above => model.rests_on(above, top))
    traced = distances_from(mark.number, shown.argument).keys().sorted()
    expect addresses_of(shown.marks_at(traced)) == model.named(reached)
  }

  ranked = doubts.sorted_by(base => -model.marked().count(top => model.rests_on(top, base)))
  expect addresses_of(shown.marks_at(shown.doubts.map(doubt => doubt.passage)))
    == model.named(ranked)
  for i, base in ranked {
    held_up = model.marked().filter(top => top != base and model.rests_on(top, base))
    expect addresses_of(shown.marks_at(shown.doubts[i].held_up)) == model.named(held_up)
  }

  claims = model.marked().filter(place => model.cards[place].kind == :assertion)
  assumed = model.marked().filter(place => model.look(place).kind is :assumption | :temporary)
  unused = assumed.filter(base => not claims.any(top => model.needed(top).has(base)))
  expect addresses_of(shown.marks_at(shown.unused)) == model.named(unused)

  looped = Set.of(shown.loops.flat_map(found => addresses_of(shown.marks_at(found)))).keys()
  circular = model.marked().filter(place => model.is_circular(place))
  expect looped.sorted() == model.named(circular).sorted()
}

// A temporary assumption, two steps and a claim, each resting on the one before, and all checked.
// Then two more checked passages, which overlap the steps and have no links.
const opening: List<(Member, Place, Move)> = [
  (:ann, 0, :mark(:temporary)), (:ann, 2, :mark(:step)), (:ann, 4, :mark(:step)),
  (:ann, 5, :mark(:assertion)),
  (:ann, 2, :link(0)), (:ann, 4, :link(2)), (:ann, 5, :link(4)),
  (:bo, 0, :check), (:bo, 2, :check), (:bo, 4, :check), (:bo, 5, :check),
  (:bo, 3, :mark(:step)), (:bo, 3, :check), (:bo, 1, :mark(:assumption)), (:bo, 1, :check),
]

test "the survey and the export agree with a slow model after each act" (moves: Moves) {
  var model = Model { cards: List.filled(quotes.size, Card {}) }
  var reading = Reading { draft: source }
  for number, (by, place, move) in opening + moves {
    act = model.make(by, place, move, "{number}") else continue

    // The clock runs backward, so only the turns can keep the entries in order.
    reading.record(spans[place], act, "{number}", by.name, Moment.from_ms(-number))
    model.ids.push("{number}")
    expect_same(model, reading)
  }

  expect circle_file.read(circle_file.write(reading)) == reading
}
