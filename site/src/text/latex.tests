import ./draft
import ./words

const paper: Str = embed "example.tex"

test "a paper keeps its structure, its numbers and its formulas" {
  expect to_markdown(paper).split_text("\n\n").list() == [
    `# Primes of the form $4k+3$`,
    "## 1 The result",
    "Following Erdo\u{30B}s [HW, p. 13], we prove Theorem 1.2 from Lemma 1.1, 100% by hand.",
    `**Lemma 1.1.** (Closure) If $a, b \in \mathbb{Z}$ then $\left| ab \right| \ge \operatorname{ord}(a)$.`,
    "*Proof.* We have\n$$(1) \\quad a = b.$$\nSo (1) is “clear”, \\unheard of.\n∎",
    "**Theorem 1.2.** There are infinitely many.",
    "## 2 More",
    "**Remark.** That is all.",
  ]
}

test "a macro that uses itself doesn't run away" {
  expect to_markdown(`\newcommand{\x}{\x\x\x\x\x\x\x\x\x\x\x\x\x\x\x\x} \x`).size < 2_000_000
}

const pieces: List<Text> = [
  `\`,
  `{`,
  "}",
  "$",
  "%",
  "\n",
  "é",
  "[",
  `\begin{lemma}`,
  `\begin{align}`,
  `\end{proof}`,
  `\label`,
  `\newcommand`,
  `\section`,
  `\newtheorem`,
  "#1",
  "]",
  `\\`,
  `\end{align}`,
  `\tag`,
  `\item`,
  `\cite`,
  `\cref`,
  `\url`,
  `\def`,
  `\x`,
  `\numberwithin`,
  `{section}`,
  `{subsection}`,
  `\subsection`,
  `\begin{enumerate}`,
]

test "broken LaTeX still gives a draft" (choices: List<u8>) {
  _ = draft.parse(to_markdown(choices.map(choice => pieces[Int(choice) % pieces.size]).join("")))
}

test "an equation's number stays out of its sum, and doesn't hide the end of its sentence" {
  sum = `\sum_{\substack{p \le x \\ p \equiv 1}} 1 = 0.`
  converted = to_markdown(`We have \begin{equation}\label{s} ` + sum + ` \end{equation} So it is.`)
  expect converted.contains(sum)
  expect draft.parse(converted).sentences().size == 2
}

test "an equation has the number that the paper gives it" {
  source = `\begin{equation} a \end{equation} \begin{equation}\label{b} b \end{equation} \eqref{b}`
  expect to_markdown(source).ends_with(" (2)")
}

type Numbering = counted | labeled | suppressed | tagged

table Body | tex: Str {
  simple   | "a &= b"
  stacked  | `\sum_{\substack{p \\ q}} 1`
  by_cases | `\begin{cases} 1 \\ 0 \end{cases}`
}

data Line { body: Body, numbering: Numbering }
data Display { first: Line, others: List<Line>, is_starred: Bool }

test "every line of a display is whole, and has the number that LaTeX would give it" (
  displays: List<Display>,
) {
  var source = "", meant = List<Text>(), count = 0
  for display in displays {
    name = (if display.others.is_empty() { "equation" } else { "align" })
      + if display.is_starred { "*" } else { "" }

    var typed = List<Text>(), shown = List<Text>(), references = ""
    for i, line in [display.first] + display.others {
      label = "{meant.size}-{i}"
      is_counted = not display.is_starred and line.numbering is :counted | :labeled
      if is_counted { count += 1 }
      number = if is_counted { "({count})" } else if line.numbering is :tagged { "(A)" } else { "" }
      shown.push(if number.is_empty() { line.body.tex } else { "{number} \\quad {line.body.tex}" })
      typed.push(match line.numbering {
        :counted => line.body.tex
        :labeled => "\\label\{{label}} {line.body.tex}"
        :suppressed => "{line.body.tex} \\nonumber"
        :tagged => "\\label\{{label}} {line.body.tex} \\tag\{A}"
      })

      if not number.is_empty() and line.numbering is not :counted {
        source.add("\\eqref\{{label}} ")
        references.add("{number} ")
      }
    }

    source.add("\\begin\{{name}} {typed.join(` \\[2pt] `)} \\end\{{name}}\n\n")
    meant.push("{references}$${shown.join(` \\ `)}$$")
  }

  expect to_markdown(source) == meant.join("\n\n")
}

test "a theorem has the paper's number, and a reference names what was meant" {
  nested = `\newtheorem{thm}{Theorem}[subsection]`
    + `\section{A}\subsection{B}\subsubsection{C}\subsection{D}\begin{thm}So.\end{thm}`
  expect to_markdown(nested).ends_with("**Theorem 1.2.1.** So.")

  parts = `\begin{lemma}\label{l}\begin{enumerate}\item So. \item\label{i} Too.\end{enumerate}`
    + `\end{lemma} By part \ref{i} of \cref{l}.`
  expect to_markdown(parts).ends_with("(2) Too.\n\nBy part 2 of Lemma 1.")
}

type Landmark = section | subsection | subsubsection | lemma | equation | items | figure

table Within    | depth: Int {
  nothing       | 0
  section       | 1
  subsection    | 2
  subsubsection | 3
}

fn dotted(numbers: [Int]) -> Text { numbers.map(number => "{number}").join(".") }

test "every reference gives the number that LaTeX would" (
  landmarks: List<Landmark>,
  within: Within,
  is_by_option: Bool,
) {
  var source = `\newtheorem{lem}{Lemma}`, meant = List<Text>()
  if within is not :nothing {
    source.add(
      if is_by_option { "[{within.name}]" } else { "\\numberwithin\{lem}\{{within.name}}" }
    )
  }

  var sections = [0, 0, 0], lemmas = 0, equations = 0
  for i, landmark in landmarks {
    label = "\\label\{at{i}}"
    match landmark {
      :section | :subsection | :subsubsection => {
        level = Int(landmark)
        sections[level] += 1
        sections[level + 1..].fill(0)
        if level < within.depth { lemmas = 0 }
        source.add("\\{landmark.name}\{A}{label}")
        meant.push("Section {dotted(sections[..level + 1])}")
      }
      :lemma => {
        (lemmas, equations) = (lemmas + 1, equations + 1)
        source.add(`\begin{lem}\begin{equation}a\end{equation}` + label + `\end{lem}`)
        meant.push("Lemma {dotted(sections[..within.depth].list() + [lemmas])}")
      }
      :equation => {
        equations += 1
        source.add(`\begin{equation}a` + label + `\end{equation}`)
        meant.push("({equations})")
      }
      :items => {
        source.add(`\begin{enumerate}\item a\begin{itemize}\item b\end{itemize}\item c`)
        source.add(label + `\end{enumerate}`)
        meant.push("(2)")
      }
      // What isn't numbered here is known by its label, and not by something else's number.
      :figure => {
        source.add(`\begin{figure}` + label + `\end{figure}`)
        meant.push("at{i}")
      }
    }
  }

  source.add("\n\nSee \\cref\{{List.filled_by(landmarks.size, i => "at{i}").join(",")}}.")
  expect to_markdown(source).lines().last() == "See {meant.join(", ")}."
}

test "what the preamble only defines isn't counted" {
  source = `\newenvironment{eq}{\begin{equation}}{\end{equation}} \begin{document}`
  expect to_markdown(source + `\begin{equation}a\end{equation}`) == `$$(1) \quad a$$`
}

test "a title, a heading and a theorem's note are readable" {
  source = `\title{On Erd\H{o}s}\section{Proof of Theorem~\ref{m}}`
    + `\begin{theorem}[{\cite[p.~3]{HW}}]\label{m} So.\end{theorem}`
  expect to_markdown(source).split_text("\n\n").list()
    == ["# On Erdo\u{30B}s", "## 1 Proof of Theorem 1", "**Theorem 1.** ([HW, p. 3]) So."]
}

test "words read the same wherever they are" {
  typed = each(
    `M\"obius`,
    `Erd\H{o}s`,
    `\emph{very} 5\%`,
    `\ref{m}`,
    `\cite[p.~3]{HW}`,
    `\S 2\dots`,
    `$[0, 1]$`,
    `\(a^{10}\)`,
    `\odd{one}`,
  )

  (before, after) = each(
    (`\title{`, "}"),
    (`\section*{`, "}"),
    (`\begin{lemma}[{`, "}]"),
    (`\item[{`, "}]"),
    (`\cite[{`, `}]{A}`),
  )

  opening = `\section{A}\label{m} `
  in_prose = to_markdown("{opening}<{typed}>").lines().last() else panic("it has some text")
  expect to_markdown("{opening}{before}<{typed}>{after}").contains(in_prose)
}

expect to_markdown(`\title{`.repeat(2000) + `}`.repeat(2000) + " So.").ends_with("So.")

expect to_markdown(`See \url{a.org/b%20c}. So $p$ is odd.`).ends_with("So $p$ is odd.")

test "a percent sign only begins a comment where LaTeX would take it for one" {
  literal = each(`\url{a%b}`, `\url{a\%b}`, `\href{a%b}{here}`, `a\%b`)
  converted = to_markdown("{literal} Kept. % Dropped.")
  expect converted.contains("a%b") and converted.ends_with(" Kept.")
}

fn sentences_of(source: Str) -> List<Text> {
  text = draft.parse(to_markdown(source))
  text.sentences().map(span => words.plain(text.words_in(span)))
}

test "a percentage in a Markdown proof keeps the rest of its line" {
  source = [
    "**Lemma 1.** Many are odd.",
    "",
    `\begin{proof}`,
    "At least 50% of them are odd, unless $n = 2$. So we win. % check this",
    `\end{proof}`,
  ]

  expect sentences_of(source.join("\n"))
    == ["Many are odd.", "At least 50% of them are odd, unless n = 2.", "So we win."]
}

test "a percent sign in code isn't a comment, though one after a digit in a document is" {
  source = [
    `\begin{document}`,
    `Run \verb|n % p| on it. Then $p$ is odd.`,
    `\begin{verbatim}`,
    "r = n % q",
    `\end{verbatim}`,
    "So $p >",
    "2% check this",
    "$.",
    `\end{document}`,
  ]

  expect sentences_of(source.join("\n"))
    == [`Run \verb|n % p| on it.`, "Then p is odd.", "[verbatim] r = n % q", "So p > 2."]
}

test "a sentence may end in a displayed formula, and have an escaped percent sign" {
  line = `So \(a\) is odd, and \[ b = 2. \] Then $$c = 3.$$ Now 50\% hold. % not this`
  expect sentences_of(`\section{One}` + "\n{line}")
    == ["So a is odd, and b = 2.", "Then c = 3.", "Now 50% hold."]
}

// The places where a % may stand.
type Percent =
  | escaped
  | in_address
  | in_verb(fence: u8, is_starred: Bool)
  | as_verb_fence
  | in_verbatim(name: u8)
  | after_digit
  | after_letter
  | after_space
  | after_verb
  | after_line_break
  | before_verbatim

// The TeX, and whether its % begins a comment.
fn typed_for(percent: Percent, is_document: Bool) -> (Text, Bool) {
  match percent {
    :escaped => (`5\%`, false)
    :in_address => (`\url{a%b}`, false)
    :in_verb(choice, is_starred) => {
      fence = ["|", "+", "!", "\"", "1"][Int(choice) % 5]
      ("\\verb{if is_starred { "*" } else { "" }}{fence}n % p{fence}", false)
    }
    :as_verb_fence => (`\verb%n%`, false)
    :in_verbatim(choice) => {
      name = ["verbatim", "verbatim*", "Verbatim", "lstlisting"][Int(choice) % 4]
      ("\\begin\{{name}}\nn % p\n\\end\{{name}}", false)
    }
    :after_digit => ("50%", is_document)
    :after_letter => ("x%", true)
    :after_space => ("50 %", true)
    :after_verb => (`\verb|\|%`, true)
    :after_line_break => (`\\%`, true)
    :before_verbatim => (`% \begin{verbatim}`, true)
  }
}

test "the rest of a line is left out exactly when its percent sign begins a comment" (
  percents: List<Percent>,
  is_document: Bool,
) {
  var source = Text(if is_document { `\begin{document}` } else { `\begin{proof}` })
  var meant = List<Text>()
  for i, percent in percents {
    (typed, is_comment) = typed_for(percent, is_document)
    source.add("\n\nW{i}a {typed} W{i}b\n")
    meant.push("W{i}a")
    if not is_comment { meant.push("W{i}b") }
  }

  kept = to_markdown(source).words().list().filter(word => word.starts_with("W")).join(" ")
  expect kept == meant.join(" ")
}
