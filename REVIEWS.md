# Reviews

Bugs 1, 9, 10, 12 and 14 below have since been fixed. So have the `Vmatrix` in bug 2, and the gap in which
a stray mark erased another member's work. The rest are still open.

## 9 January 2027, at a1c83e8

I read the rules, the text readers, the state and the views, and tried the page in Chromium:

- LaTeX and Markdown as authors write them, stars in posts, and exports on the page, copied and as a PDF
- unlinking a doubt, removing a mark and undoing that, exporting from inside a loop, and keys pressed
  in dialogs and menus
- revisions, placing on another passage and again, and removing a middle version and resetting the sample
- members on different versions, and several files at once, with one repeated and one cut short
- 600 passages with 4,289 entries and four versions, and 137 KB of LaTeX. Nothing took over 2 seconds.

No saved work was lost, and shading, settling and the order of exports were right wherever I looked.
Most of the bugs are in the words that a member is shown.

### Bugs, worst first

**1. A printed export cuts off a wide formula.** Start this draft, mark it as a claim, export it and
print it on A4:

    **Lemma 1.** We have $$\psi(x) = x - \sum_{|\gamma| \le T} \frac{x^\rho}{\rho} - \log 2\pi - \frac12 \log(1 - x^{-2}) + O\left(\frac{x \log^2(xT)}{T}\right) + O(\log x) + E(x).$$

The whole formula should be on the paper, since the print has the same passages as the page. The PDF
ends at `+ O(log x)`, which looks complete, and has a picture of a scroll bar under it. `+ E(x)` is gone.

**2. LaTeX is shown as another formula, with nothing left in sight.** README.md says that what isn't read
is left in sight. Each of these is in a LaTeX draft.

- `$\begin{Vmatrix} x \end{Vmatrix} < 1$` should be "‖x‖ < 1". It's "x < 1". A `Bmatrix` loses its braces too.
- After `\newcommand{\e}{\varepsilon}`, write
  `\begin{proof}\renewcommand{\e}{e} Here $\e = 2.718$. \end{proof} So $|x| < \e$.` It should end "So |x| < ε",
  since the new meaning ends with the proof. It ends "So |x| < e".

**3. Theorems and references get wrong numbers,** in papers that have none of the things that README.md
says may change them. A member who follows "By Theorem 1" can link to the wrong claim.

- Declare `\newtheorem{thmx}{Theorem}\renewcommand{\thethmx}{\Alph{thmx}}\newtheorem{theorem}{Theorem}`,
  and have one of each. They should be Theorem A and Theorem 1. Both are "Theorem 1", and so is a
  reference to the first.
- Declare `\newtheorem{theorem}{Theorem}[section]\newtheorem{corollary}{Corollary}[theorem]`. The corollary
  to Theorem 1.1 should be 1.1.1. It's "Corollary 1".
- Put `\iffalse \begin{lemma}Every prime is odd.\end{lemma}\fi` ahead of another lemma. That one should be
  Lemma 1. It and its references are "Lemma 2", and the lemma that was cut is "Lemma 1". A `comment`
  environment's lemma is counted too. If a revision cuts a checked lemma with `\iffalse`, the page says
  "1 passage is unchanged, and none needs a place", and it's still settled.
- Declare `\newtheorem{lemma} {Lemma} \newtheorem{cor} [lemma] {Corollary}`, with those spaces. A corollary
  after Lemma 1 should be "Corollary 2". It's "[ 1".

**4. Dollar signs that LaTeX accepts turn prose into a formula.**

- `The set $\{p : \text{$p$ is an odd prime}\}$ is infinite.`, in a LaTeX draft, should read as written. The
  page has "{p : pisanoddprime}}", and the copied export has `\text{$p$is an odd prime}`, which has lost
  the author's space. An inline `cases` with `\text{if $n$ is a square}` falls apart in the same way.
- `\begin{proof}$ $\newline Suppose that $n$ is odd. Then it is not even. So \begin{equation}n = 2k+1.\end{equation} This is all.\end{proof}`
  should have sentences that can each be marked. Its prose becomes one displayed formula,
  "Supposethat$n$isodd.Thenitisnoteven.So", and the equation becomes the text `(1) \quad n = 2k+1.`

**5. An objection loses stars that aren't emphasis.** Object to 8a with `We need 2 ** k here, and not 2 * k.`
It should be shown as typed, since a star with a space on each side isn't emphasis, and a post can't be
edited. The thread and the export have "We need 2 k here, and not 2 * k." Likewise, `This needs ** and
not *.` loses its `**`, in the copied Markdown too.

**6. A Markdown numbered list is split in the wrong places.** Start a draft of the three lines
`1. Let $p$ be odd.`, `2. Then $p > 2$.` and `3. So we win.` A click should choose one item. The sentences
are "1.", "Let p be odd. 2.", "Then p > 2. 3." and "So we win.", so a step takes the next one's number.

**7. A placing hides a half-written objection.** In the sample, take in a revision that has "appears twice
in" for "is one term of". Type an objection to 12d, and don't send it. Then place earlier 12c on 12d.
README.md says that it stays until it's sent. The box is empty, after a reload too, and the text only
comes back if the two passages are parted.

**8. A lapsed check comes back when a passage is put back.** In that revision, place earlier 12c on 13e,
and check 12d, which uses it. Place earlier 12c again on its own new sentence, and the check lapses. Place
it on 13e again. README.md says that such checks "don't come back if it's put back". 12d is "Checked by
Ada" again. The words are those that she saw, so this does little harm.

### Gaps for the owner to decide

README.md allows each of these. I tried them, and they could hurt a group.

- **Any bold opening is a lead, and is outside the sentence.** Click `**No** prime divides $N$.`, mark it
  as a claim and check it. It's a claim named "No", whose words are "prime divides N". Revise it to
  `**Every** prime divides $N$.` It's still settled, and Changes lists nothing. Nor does Changes list an
  opening sentence in italics, when `*Suppose that n is even.*` becomes `*Suppose that n is odd.*`
- **A check outlives its context.** In `**Lemma 1.** Let $p$ be an odd prime. Then $p > 2$.`, mark and check
  only 1b, and then revise "an odd prime" to "a prime". The false lemma is still settled, though Changes
  does list 1a. A checked "This is clear." also stays settled when it's cut from one proof and written in
  another.
- **A merge can move a passage that nobody placed.** With the revision in bug 7 as version 2, Ada takes in a
  version 3, and there accepts the offer for the old 12c. Bo, on version 2, places it on 12b. Once Ada
  merges his file, 12b's sentence is unmarked in her version 3, though it never changed. Its passage has
  become part of 12c, and the merge doesn't say so.
- **A member who skips a revision is cut off.** Ada takes in two revisions, and Bo only the second. Their
  texts are the same, but his objection never reaches her version 3. His file opens as another version 2.
- **An older build's resolution closes a reply that it never saw.** Ada replies "It fails at 5000." to the
  objection to 13e, and merges such a resolution from a longer history. It's just "Resolved by Bo", and
  13e is no longer in doubt.
- **A merge renames a passage without saying so.** Ada and Bo each mark some words of 8b, and each sees 8b′.
  After they swap files, Ada's is 8b′′, so a post of hers that quotes 8b′ would name Bo's.
- **Equations after `subequations` are misnumbered.** After one of two lines, the paper's (2) is (3).

## 9 January 2027, at e918fbf

A second look at the same code, where the first didn't go. I tried the built page in Chromium:

- the notation that's drawn, Markdown mixed with LaTeX, and where sentences end
- drafts of over 60 paragraphs, a phone's width, a print in dark mode, and selecting by drag and double click
- the search for a link, the minutes, and leaving a name or a post half typed
- two tabs, a reload straight after a click, full storage, and a draft's file with a BOM and CRLF
- 600 passages with dense links, one great loop, 100 objections or 59 temporary assumptions. Nothing took
  over 2 seconds.
- about 3,500 random steps, with three members marking, placing, revising, merging and removing versions.
  Nothing crashed, no file was refused, and a reload changed no passage's standing.

The eight bugs above are still open, so these are numbered on from them.

### Bugs, worst first

**9. An absolute value is drawn as a norm.** Start the draft
`We have $\left| \alpha - \frac{a}{q} \right| < \|q\alpha\|$.` The left side should have single bars. It's
"‖α − a/q‖ < ‖qα‖", and to a number theorist ‖x‖ is the distance to the nearest integer. `\left|` and
`\right|` are doubled in a displayed formula too. The saved Markdown is right, so it disagrees with the page.

**10. A percent sign that isn't a comment drops the rest of its line.** Start this Markdown draft:

    **Lemma 1.** Many are odd.

    \begin{proof}
    At least 50% of them are odd, unless $n = 2$. So we win.
    \end{proof}

The proof should be whole, or the page should say that it left something out. It's "At least 50 ∎". Just
mentioning `\begin{proof}` between backticks does the same to the other paragraphs of a Markdown draft.
In real LaTeX, `\begin{proof}Run \verb|n % p| on it. Then $p$ is odd.` loses "Then p is odd.", and a
`verbatim` line is cut at its `%`. The lost words aren't in the draft, so nobody can mark or doubt them.

**11. More formulas are shown as other formulas.**

- `$\floor{n/2}+1$` and `$\floor{n/2+1}$`, after `\DeclarePairedDelimiter\floor{\lfloor}{\rfloor}`, should
  look different, even if the command is only left in sight. Both are `\floor` and then "n/2 + 1".
  `${a+b \over c}+d$` loses its braces too.
- `$\overline{\left(a+b+c\right)}$` should have a bar over all of it. It has a short one over b alone, and
  `$\overline{\frac{a}{b}}$` has one over a. That was with the DejaVu math font.
- The three Markdown lines `> **Lemma 1.** We have`, `> $$` and `> a = b`, closed by `> $$`, should display
  "a = b". They display "> a = b >", since the quotation's marks become signs.
- `\let\div\mid \begin{document} So $p \div n$. \end{document}` should be "p ∣ n". It's "p ÷ n".
- `$a \equiv b\ $` should end in a space. It ends in a backslash, and the saved Markdown has
  `$a \equiv b\$`, which never closes.

**12. A long draft cuts off a wide inline formula.** In a window 1,280 pixels wide, start a draft of this
and 60 more paragraphs:

    **Lemma 1.** We have $\psi(x) = x - \sum_{|\gamma| \le T} x^\rho/\rho - \log 2\pi - \frac12 \log(1 - x^{-2}) + O(x \log^2(xT)/T) + O(\log x) + E(x)$ for all $x$.

All of it should be in reach, as it is with 59 more, when the draft scrolls sideways. The formula stops
inside its first O-term, and there's nothing to scroll.

**13. Going to a passage of a long draft stops short of it.** Start a draft of 100 paragraphs, each with
`We have $$\sum_{n \le x} \frac{1}{n} = \log x + O(1).$$` five times. Mark 81a as a claim, reload, and click
it under Claims. The draft should scroll to it. It stops with 81a a whole screen below the bottom of a
window that's 900 pixels high. It also misses with three formulas to a paragraph, at a phone's width, and
from the map. Four copies of the sample's short paragraphs were fine.

**14. The search for a link puts the wrong passage first, and Enter links it.** In the sample, select 13e
and search for "Lemma 2". The passage of that name, 7a, should be first, as 7a is for its address. The first
is 13c, which only mentions it. Then select 10a, which already uses 3a, type "3a" and press Enter. Nothing
should change. It links 10a to 13a, the temporary assumption that there's no prime in the gap.

**15. Some paragraphs are divided in the wrong places,** so a click takes two steps, or an address isn't
that of its sentence.

- `\begin{proof} We get \begin{equation}\begin{split} a &= b \\ &= c. \end{split}\end{equation} So $a$ is even. Use Theorem A. Then stop.\end{proof}`
  has four sentences. The page finds two, with no break after the display or after "Theorem A." It also
  runs on after a display that ends in `. \qedhere`, `.\,` or `\text{otherwise.} \end{cases}`.
- `**Theorem 8 (the $abc$ bound).** It holds.` should have that name, and the one sentence 1a. It has 1a
  "abc bound)." and 1b, and an export is headed "Proof of Theorem 8 (the (1b)".
- In a LaTeX proof, break a line just before the `\#` of `The \# of primes is odd. So we win.` It should
  stay one paragraph. "of primes is odd. So we win." becomes a heading, and can't be marked.

**16. The minutes can end on the opposite of what a member did last, or have the wrong day.** In the
sample, check 10b, uncheck it and check it again. Resolve the objection to 13e, reopen it and resolve it
again. Someone who's catching up should find both done. The minutes have "checked 10b" and then "unchecked
10b", and "resolved" and then "reopened", and no more. And in London in January, an objection that was
raised at 00:30 on 23 October, in summer time, is listed under 22 October.

### Gaps for the owner to decide

README.md allows each of these, or doesn't rule it out. I tried them, and they could hurt a group.

- **A stray mark that one member removed can erase another's work, and settle a doubted claim.** In his copy
  of the sample, Bo checks four passages, marks 1b by mistake and removes it. Later, in hers, Ada marks 1b
  as a step that uses 12c, and links Lemma 1 to it, so that it rests on a doubt. She merges his file. Her 1b
  is gone, and Lemma 1 is "Settled", because his history was longer. All that she's told is "Merged 6 changes".
- **Changes doesn't list a sentence that was cut.** Take an unmarked "Let $p$ be odd." out of a revision.
  Everything is still settled, and both of its lists are empty.
- **One new numbered equation unsettles the later ones.** Put an `equation` ahead of two marked sentences
  that each have one, and both need a place, though the author didn't touch them.
- **An author can't go back to an earlier text.** If version 3 would have the words of version 1, it's
  refused, so the work on version 2 can't be carried to it.
- **A half-written post goes out of sight.** Ada types a reply to the objection to 13e, and merges Bo's
  resolution. The thread closes, and her box goes with it. A half-written objection doesn't follow its
  passage into a revision, either.
- **A bold "Proof." names the first step.** After `**Proof.**`, an export has "Step: Proof." and "Uses
  Proof (2a)".
