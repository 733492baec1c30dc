// Just the passages that are needed to reach a claim, as something to read by itself.
import ./changes
import ./rules/order
import ./rules/outline { Heading }
import ./rules/said { Post }
import ./survey { Mark, Survey }
import ./text/english { listed }
import ./text/versions { Versions }
import ./text/words { Word }
import ./verdicts { verdict_on }

pub data Excerpt { title: Text, summary: Text, sections: List<Section> }

// Only a claim's proof has words to prove.
pub data Section { heading: Text, to_prove: List<Word>?, items: List<Item> }

// `notes` says in sentences how the passage fits in.
pub data Item { mark: Mark, notes: Text, objections: List<Objection> }

// `lead` is "Ann objects:", or "Ann objects to 8b′:" where it's quoted under another passage.
pub data Objection { lead: Text, post: Post }

pub fn Excerpt.of(goal: Mark, found: Survey, texts: Versions) -> Excerpt {
  require found.argument.has(goal.number)

  // It has the goal and all that it rests on, as the survey has them, and nothing else.
  claim every section in result.sections {
    every item in section.items {
      found.argument.has(item.mark.number) and item.mark == found.marks[item.mark.number]
    }
  }

  claim every base in 0..found.marks.size {
    (any section in result.sections {
      any item in section.items { item.mark.number == base }
    }) == found.argument.links.leads(goal.number, base, [])
  }

  claim outline.is_readable(
    found.argument,
    result.sections.map(section => section.items.map(item => item.mark.number)),
  )

  // Its sections are the outline's, and just the proofs have "To prove:".
  spec planned = outline.sections_of(found.argument, goal.number)
  claim result.sections.size == planned.size and every i, section in result.sections {
    section.items.map(item => item.mark.number) == planned[i].passages
      and (section.to_prove is not none) == (planned[i].heading is :proof_of(_))
  }

  // "To prove:" has all the words of the claim that its heading names, which closes the section.
  claim every section in result.sections {
    if section.to_prove is some(stated) {
      section.items.last() is some(item)
        and item.mark.passage.kind is :assertion
        and section.heading == "Proof of {item.mark.label()}"
        and stated == texts.words_in(item.mark.span)
    }
  }

  route = found.marks_at(order.route_to(found.argument, goal.number))
  outlined = outline.sections_of(found.argument, goal.number)
  sections = outlined.map(section => Section.of(section, found, route, texts))
  prove sections.map(section => section.items.map(item => item.mark.number))
    == outlined.map(section => section.passages)

  total = found.marks.size.with_noun("marked passage", "marked passages")
  name = if goal.is_named and not goal.passage.needs_place { goal.title } else { goal.label() }
  version = if texts.count() > 1 { "version {texts.count()} of " } else { Text("") }
  Excerpt {
    title: "{name} and what it rests on",
    summary: "It takes {route.size} of the {total} in {version}“{texts.latest().text.title()}”. "
      + "Where it stands: {verdict_on(goal, found).lower_ascii()}.",
    sections,
  }
}

fn Section.of(outlined: outline.Section, found: Survey, route: [Mark], texts: Versions) -> Section {
  proved require outlined.passages.all(number => found.argument.has(number))
  claim result.items.map(item => item.mark.number) == outlined.passages
  claim every i, item in result.items { identical(item.mark, found.marks[outlined.passages[i]]) }
  claim if outlined.heading is :proof_of(head) {
    result.heading == "Proof of {found.marks[head].label()}"
      and result.to_prove == some(texts.words_in(found.marks[head].span))
  } else {
    result.to_prove is none
  }

  Section {
    heading: wording_of(outlined.heading, found),
    to_prove: if outlined.heading is :proof_of(head) {
      some(texts.words_in(found.marks[head].span))
    } else {
      none
    },
    items: found.marks_at(outlined.passages).map(mark => Item {
      mark,
      notes: notes_on(mark, found, route, texts),
      objections: objections_under(mark, found, route, texts),
    }),
  }
}

fn wording_of(heading: Heading, found: Survey) -> Text {
  match heading {
    :given => "Given"
    :proof_of(head) => "Proof of {found.marks[head].label()}"
    :statement(head) if found.marks[head].is_named => found.marks[head].label()
    :statement(head) => "Claim {found.marks[head].address}"
    :leading_to(head) => "Leading to {found.marks[head].label()}"
  }
}

fn notes_on(mark: Mark, found: Survey, route: [Mark], texts: Versions) -> Text {
  used = route.filter(other => mark.basis.uses.has(other.span))
  discharged = route.filter(other => mark.basis.discharges.has(other.span))

  var notes = List<Text>()
  if mark.passage.needs_place { notes.push(changes.note_on_earlier(mark, texts)) }
  if not used.is_empty() {
    notes.push("Uses {listed(used.map(other => other.label()))}.")
  }

  if not discharged.is_empty() {
    notes.push("Discharges {listed(discharged.map(other => other.label()))}.")
  }

  if found.argument.is_in_loop(mark.number) { notes.push("Part of a loop.") }
  notes.push("{verdict_on(mark, found)}.")
  notes.join(" ")
}

// Its own open objections, and those to any passage outside the export that shares a word with it.
fn objections_under(mark: Mark, found: Survey, route: [Mark], texts: Versions) -> List<Objection> {
  var objections = open_objections(mark, "objects", texts)
  for number in found.argument.nodes[mark.number].overlaps {
    other = found.marks[number]
    if other.standing is :doubted and not route.any(exported => exported.number == number) {
      objections.append(open_objections(other, "objects to {other.address}", texts))
    }
  }

  objections
}

fn open_objections(mark: Mark, verb: Str, texts: Versions) -> List<Objection> {
  open = mark.passage.threads.filter(thread => thread.is_open())
  open.map(thread => {
    post = thread.objection
    written = if post.version < texts.count() { ", on version {post.version}" } else { Text("") }
    Objection { lead: "{post.by} {verb}{written}:", post }
  })
}

// As in "Claim: Lemma 2".
pub fn Item.heading(self) -> Text {
  if @mark.is_named { "{@mark.passage.kind.label}: {@mark.title}" } else { @mark.title }
}

pub fn Excerpt.markdown(self, texts: Versions) -> Text {
  var paragraphs: List<Text> = ["# {spelled(@title)}", spelled(@summary)]
  for section in @sections {
    paragraphs.push("## {spelled(section.heading)}")
    if section.to_prove is some(stated) { paragraphs.push("To prove: {words.markdown(stated)}") }
    for item in section.items {
      quote = words.markdown(texts.words_in(item.mark.span))
      paragraphs.push("**{item.mark.address} · {spelled(item.heading())}.** {quote}")
      paragraphs.push("*{spelled(item.notes)}*")
      for objection in item.objections { paragraphs.push(objection.quotation()) }
    }
  }

  paragraphs.join("\n\n") + "\n"
}

fn Objection.quotation(self) -> Text {
  var quotation = "> {spelled(@lead)}"
  lines = words.lines_of(@post.text).map(line => words.markdown(line))
  for i, line in lines {
    if i == 0 {
      quotation.add(" {line}")
    } else if line.is_empty() {
      quotation.add("\n>")
    } else {
      // Without two spaces, Markdown would run the last line on into this one.
      if not lines[i - 1].is_empty() { quotation.add("  ") }
      quotation.add("\n> {with_plain_start(line)}")
    }
  }

  quotation
}

// At the start of a line, Markdown would make a minus into a bullet, renumber a point, and so on.
fn with_plain_start(line: Str) -> Text {
  at = line.bytes.find_where(byte => not byte.is_digit()) else return line
  signs = if at == 0 { "-+>#=~|[" } else { ".)" }
  if signs.has(line[at]) { "{line[..at]}\\{line[at..]}" } else { line }
}

// A line that may have members' words and formulas in it, as Markdown.
fn spelled(line: Str) -> Text { words.markdown(words.split(line, 0)) }
