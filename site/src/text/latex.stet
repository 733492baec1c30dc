// Turns a LaTeX paper into the Markdown that a draft is kept in. A command that isn't known is left
// in the text, where the reader can see it.
import ./cursor { Cursor }
import ./macros
import ./symbols
import ./words { math_fences }

pub fn is_latex(source: Str) -> Bool {
  [`\begin{document}`, `\begin{proof}`, `\section{`].any(sign => source.contains(sign))
}

pub fn to_markdown(source: Str) -> Text {
  text = macros.expand(source)

  // The first pass only finds the labels, since a reference may come before its label.
  var first = Writer {}
  first.convert(text)
  var second = Writer { labels: first.labels }
  second.convert(text)

  titled = if second.title.is_empty() { second.out } else { "# {second.title}\n\n{second.out}" }
  paragraphs =
    titled.lines().map(line => line.words().list().join(" ")).join("\n").split_text("\n\n")
  paragraphs.list().map(paragraph => paragraph.trim()).filter(it => not it.is_empty()).join("\n\n")
}

// An environment such as "lemma". Several may share a counter, and one with none isn't numbered.
data Theorem { title: Text, counter: Text? }

// What a label stands for. `\ref` gives its number, and `\cref` its name, such as "Lemma 2".
data Target { number: Text, name: Text }

// What holds until the end of an environment.
data Scope {
  // What a label here would stand for.
  target: Target? = none,
  // How many items there have been, if it's a numbered list.
  item_count: Int? = none,
}

type Writer {
  out: Text = "",
  title: Text = "",
  theorems: Map<Text, Theorem> = usual_theorems(),
  counters: Map<Text, Int> = Map(),
  // The counters that start again within a level of section, and its place in `levels`.
  within: Map<Text, Int> = Map.of([1, 2], level => (levels[level], level - 1)),
  scope: Scope = Scope {},
  outer_scopes: List<Scope> = [],
  labels: Map<Text, Target> = Map(),
  inline_depth: Int = 0,
}

// A note may have a citation with a note of its own. Deeper than this, they're left as typed.
const most_inline_depth = 8

const levels: List<Text> = ["section", "subsection", "subsubsection"]

fn usual_theorems() -> Map<Text, Theorem> {
  titles = ["Theorem", "Lemma", "Proposition", "Corollary", "Definition", "Remark", "Claim"]
  Map.of(titles, title => (title.lower_ascii(), Theorem { title, counter: "theorem" }))
}

// The environments that display a formula, and whether each of its lines has a number of its own.
const displays = Map.of(
  ["equation", "multline", "displaymath", "align", "alignat", "flalign", "gather", "eqnarray"],
  name => (Text(name), name is not "equation" | "multline" | "displaymath"),
)

const plain_environments: List<Text> = ["itemize", "enumerate", "abstract", "center", "quote"]

const layout_commands: List<Text> = [
  "maketitle", "noindent", "medskip", "bigskip", "smallskip", "qed", "qedhere", "em", "it", "bf",
  "tableofcontents",
]

const accents = symbols.pairs(
  "' \u{301}  ` \u{300}  \" \u{308}  ^ \u{302}  ~ \u{303}  H \u{30B}  v \u{30C}  c \u{327}"
)

fn Writer.convert(edit self, source: Str) {
  var cursor = Cursor(source)
  while not cursor.is_done() {
    if @copy_math(edit cursor) { continue }
    if cursor.accept(`\`) {
      @command(edit cursor, cursor.read_name())
    } else {
      @out.add(read_prose(edit cursor))
    }
  }
}

fn read_prose(edit cursor: Cursor) -> Text {
  for (typed, meant) in [
    ("---", "—"),
    ("--", "–"),
    ("``", "“"),
    ("''", "”"),
    ("~", " "),
    (`{`, ""),
    ("}", ""),
  ] {
    if cursor.accept(typed) { return meant }
  }

  cursor.read_char()
}

fn Writer.copy_math(edit self, edit cursor: Cursor) -> Bool {
  for (open, close, _) in math_fences {
    if not cursor.accept(open) { continue }
    @out.add("{open}{cursor.read_until(close).words().list().join(" ")}{close}")
    return true
  }

  false
}

fn Writer.command(edit self, edit cursor: Cursor, name: Str) {
  if layout_commands.has(name) { return }
  if accents.get(name) is some(accent) { return @out.add(cursor.read_argument() + accent) }

  match name {
    "begin" => @begin(edit cursor, cursor.read_argument())
    "end" => @end(edit cursor, cursor.read_argument())
    "newtheorem" => @declare_theorem(edit cursor)
    "title" => {
      _ = cursor.read_option()
      @title = @inline(cursor.read_argument())
    }
    "section" | "subsection" | "subsubsection" => @section(edit cursor, name)
    "numberwithin" => @number_within(cursor.read_argument(), cursor.read_argument())
    "label" => @label(cursor.read_argument())
    "ref" => @out.add(@target_of(cursor.read_argument()).number)
    "eqref" => @out.add("({@target_of(cursor.read_argument()).number})")
    "cref" | "Cref" => {
      names = cursor.read_argument().split(',').list().map(label => @target_of(label.trim()).name)
      @out.add(names.join(", "))
    }
    "cite" => {
      place = if cursor.read_option() is some(option) { ", {@inline(option)}" } else { "" }
      @out.add("[{cursor.read_argument()}{place}]")
    }
    // The braces that follow are dropped as they're met.
    "emph" | "textit" | "textbf" | "textsc" | "texttt" => {}
    "item" => {
      bullet = if cursor.read_option() is some(option) { @inline(option) } else { @next_item() }
      @out.add("\n\n{bullet} ")
    }
    "%" | "&" | "#" | "_" | `{` | "}" => @out.add(name)
    `\` | " " | "," | "\n" => @out.add(" ")
    "dots" | "ldots" => @out.add("…")
    "S" => @out.add("§")
    else => {
      @out.add(`\` + name)
      if cursor.rest.starts_with(`{`) { @out.add(" ") }
    }
  }
}

// A title or a short note, as one line.
fn Writer.inline(edit self, source: Str) -> Text {
  if @inline_depth == most_inline_depth { return source }

  around = replace(edit @out, "")
  @inline_depth += 1
  @convert(source)
  @inline_depth -= 1
  replace(edit @out, around).words().list().join(" ")
}

fn Writer.label(edit self, label: Str) {
  if @scope.target is some(target) { @labels[label] = target }
}

fn Writer.target_of(self, label: Str) -> Target {
  @labels.get(label) else Target { number: label, name: label }
}

fn Writer.next_item(edit self) -> Text {
  number = (@scope.item_count else return "•") + 1
  @scope = Scope { target: Target { number: "{number}", name: "({number})" }, item_count: number }
  "({number})"
}

fn Writer.declare_theorem(edit self, edit cursor: Cursor) {
  is_numbered = not cursor.accept("*")
  name = cursor.read_argument()
  counter = cursor.read_option() else name
  @theorems[name] = Theorem {
    title: cursor.read_argument(),
    counter: if is_numbered { counter } else { none },
  }

  if cursor.read_option() is some(level) { @number_within(counter, level) }
}

fn Writer.number_within(edit self, counter: Str, level: Str) {
  if levels.find(level) is some(at) { @within[counter] = at }
}

fn Writer.next_number(edit self, counter: Str) -> Text {
  @counters.get_or_insert(counter, 0) += 1
  if levels.find(counter) is some(level) {
    for other, inside in @within {
      if inside >= level and other != counter { @counters[other] = 0 }
    }
  }

  parts = levels[..(@within.get(counter) else -1) + 1].list() + [Text(counter)]
  parts.map(part => "{@counters.get(part) else 0}").join(".")
}

// Numbers a section or a theorem, for the labels that follow.
fn Writer.number_target(edit self, counter: Str, title: Str) -> Text {
  number = @next_number(counter)
  @scope.target = Target { number, name: "{title} {number}" }
  number
}

fn Writer.section(edit self, edit cursor: Cursor, level: Str) {
  number = if cursor.accept("*") { "" } else { @number_target(level, "Section") }
  _ = cursor.read_option()
  heading = @inline(cursor.read_argument())
  @out.add("\n\n## {number} {heading}\n\n")
}

fn Writer.begin(edit self, edit cursor: Cursor, name: Str) {
  if displays.get(name.strip_suffix("*") else name) is some(has_lines) {
    if name.starts_with("alignat") { _ = cursor.read_argument() }
    formula = cursor.read_until("\\end\{{name}}")
    is_counted = not name.ends_with("*") and name != "displaymath"
    return @display(if has_lines { lines_of(formula) } else { [formula] }, is_counted: is_counted)
  }

  @outer_scopes.push(@scope)
  @scope.item_count = if name == "enumerate" { 0 } else { none }
  if name == "document" {
    // The preamble has been read for its title and its theorems, and isn't shown.
    @out = ""
    @counters.clear()
  } else if copy @theorems.get(name) is some(theorem) {
    number = if theorem.counter is some(counter) {
      " {@number_target(counter, theorem.title)}"
    } else {
      ""
    }

    note = if cursor.read_option() is some(option) { "({@inline(option)}) " } else { "" }
    @start_paragraph(edit cursor, "**{theorem.title}{number}.** {note}")
  } else if name == "proof" {
    @start_paragraph(edit cursor, "*Proof.* ")
  } else if plain_environments.has(name) {
    @out.add("\n\n")
  } else {
    // It may have a number of its own, as a figure does, so a label in it isn't for anything else.
    @scope.target = none
    @out.add("\n\n[{name}] ")
  }
}

// A label on a line of its own mustn't part a statement from its lead.
fn Writer.start_paragraph(edit self, edit cursor: Cursor, lead: Str) {
  cursor.skip_spaces()
  if cursor.accept(`\label`) { @label(cursor.read_argument()) }
  cursor.skip_spaces()
  @out.add("\n\n{lead}")
}

fn Writer.end(edit self, edit cursor: Cursor, name: Str) {
  if name == "document" { _ = cursor.read_while(_ => true) }
  if @outer_scopes.pop() is some(outer) { @scope = outer }
  @out.add(if name == "proof" { " ∎\n\n" } else { "\n\n" })
}

// Splits a display at its own line breaks, and not at those of a matrix or a sum inside it.
fn lines_of(formula: Str) -> List<Text> {
  var cursor = Cursor(formula), lines: List<Text> = [""], depth = 0
  while not cursor.is_done() {
    token = cursor.read_token()
    if token is `{` | `\begin` { depth += 1 }
    if token is `}` | `\end` { depth -= 1 }
    if token == `\\` and depth == 0 {
      _ = cursor.read_option()
      lines.push("")
    } else {
      lines[lines.size - 1].add(token)
    }
  }

  lines
}

fn Writer.display(edit self, lines: [Text], is_counted: Bool = true) {
  var numbered = List<Text>()
  for line in lines { numbered.push(@with_number(line, is_counted: is_counted)) }
  @out.add("$${numbered.join(` \\ `).words().list().join(" ")}$$")
}

// The number goes on the left, so that a formula that ends a sentence still ends in its full stop.
fn Writer.with_number(edit self, line: Str, is_counted: Bool = true) -> Text {
  var cursor = Cursor(line), kept = "", labels = List<Text>()
  var tag: Text? = none, has_number = is_counted
  while not cursor.is_done() {
    token = cursor.read_token()
    match token {
      `\label` => labels.push(cursor.read_argument())
      `\nonumber` | `\notag` => has_number = false
      `\tag` => {
        _ = cursor.accept("*")
        tag = cursor.read_argument()
      }
      else => kept.add(token)
    }

    if token is `\label` | `\tag` { kept.add(" ") }
  }

  if tag is none and not has_number { return kept }
  number = tag else @next_number("equation")
  for label in labels { @labels[label] = Target { number, name: "({number})" } }
  "({number.replace("$", "")}) \\quad {kept}"
}
