import ./draft

const paper: Str = embed "example.tex"

test "a paper keeps its structure, its numbers and its formulas" {
  expect to_markdown(paper).split_text("\n\n").list() == [
    `# Primes of the form $4k+3$`,
    "## 1 The result",
    "Following Erdo\u{30B}s [HW, p. 13], we prove Theorem 1.2 from Lemma 1.1, 100% by hand.",
    `**Lemma 1.1.** (Closure) If $a, b \in \mathbb{Z}$ then $\left| ab \right| \ge \operatorname{ord}(a)$.`,
    "*Proof.* We have\n$$a = b. \\quad (1)$$\nSo (1) is “clear”, \\unheard of.\n∎",
    "**Theorem 1.2.** There are infinitely many.",
    "## 2 More",
    "**Remark.** That is all.",
  ]
}

test "a macro that uses itself doesn't run away" {
  expect to_markdown(`\newcommand{\x}{\x\x\x\x\x\x\x\x\x\x\x\x\x\x\x\x} \x`).size < 2_000_000
}

const pieces: List<Text> = [
  `\`, `{`, "}", "$", "%", "\n", "é", "[", `\begin{lemma}`, `\begin{align}`, `\end{proof}`,
  `\label`, `\newcommand`, `\section`, `\newtheorem`, "#1",
]

test "broken LaTeX still gives a draft" (choices: List<u8>) {
  _ = draft.parse(to_markdown(choices.map(choice => pieces[Int(choice) % pieces.size]).join("")))
}

test "an equation's number stays out of its sum, and doesn't hide the end of its sentence" {
  sum = `\sum_{\substack{p \le x \\ p \equiv 1}} 1 = 0.`
  converted = to_markdown(`We have \begin{equation}\label{s} ` + sum + ` \end{equation} So it is.`)
  expect converted.contains(sum)
  expect draft.parse(converted).sentences().size == 2
}

test "an equation has the number that the paper gives it" {
  source = `\begin{equation} a \end{equation} \begin{equation}\label{b} b \end{equation} \eqref{b}`
  expect to_markdown(source).ends_with(" (2)")
}
