# Proof Reading Circle

This is a web page for a group that reads a long proof together. Members mark the proof's assumptions
and steps, link each one to what it uses, and check it or object to it. The page then shows what's
settled, and how far each doubt spreads. There's no server, so your work stays in your browser until
you swap files with the others.

## Getting started

The page is written in Stet, whose pages are experimental, and it has only been tried in Chromium.
With Node 22.15 or later, run this in the project's folder, and open http://127.0.0.1:8080.

    stet run --watch

It opens on a sample, in which four members are six weeks into a faulty draft of Bertrand's postulate.
To read a proof of your own, follow these steps.

1. Click **New draft**, paste the text below, and click **Begin reading**. Give your name when you're
   asked. A draft can be LaTeX, or Markdown with formulas, as this one is.

       # Odd primes

       Let $p$ be a prime. Then $p$ is odd.

       **Lemma 1.** The number $p + 1$ is even.

2. Click the first sentence, and choose **Assumption**. Mark the second as a **Step**, and the third
   as a **Claim**. Each is now a *passage*, tagged with its *address*: 1a, 1b and 2a. The address 1b
   means the second sentence of paragraph 1.
3. Click 2a, **Link by clicking**, 1b and **Done**, to say that the lemma uses the step. Link 1b to 1a
   in the same way.
4. With 1b selected, type `What about $p = 2$?` in the box under **Objections**, and click **Object**.

The page now says that 1b is "Objected to", and that it "Holds up 1 claim". Lemma 1 is shaded, and if
you click it, the page says "Rests on a doubt", "Objections beneath it: 1b" and "Still to check beneath
it: 1a 1b". If you **Resolve** the objection, and click **I’ve checked this** on all three passages,
the lemma is "Settled".

When no passage is selected, **Doubts** ranks the open objections, and **Trace it** shows one's reach.
**Loose ends** lists the loops, and the unused and undischarged assumptions, and **Minutes** says who
did what. A claim's **Export** gives just the passages that lead to it. **Share** saves the circle's
file, and merges other members' files into yours. **Take in a revision…**, in the drafts menu, carries
your work over to the author's new text. Press `?` for the keys.

## What's proved, and what's only tested

    stet prove
    stet test     # The page tests need Chromium.

Each thing that a member does is saved as an *entry*. A *reading* is a draft with its revisions and its
entries, and the page works everything out by *replaying* those.

The main answers are proved for every reading. They are what's in doubt or settled, which assumptions
are carried or unused, how doubts rank, what an export holds, and what survives a merge or a revision.
"The rules" below gives each rule once, and says whether it's proved.

These jobs feed the proved rules or show their answers, and are only tested:

- Tests check how LaTeX and Markdown are read, and which stretches count as the same words.
- Tests check that a click records the right entry, with a new id and with what its author had seen.
- Tests check that work is saved and put together again, and that a file reaches the right drafts.
- Tests check what the page draws, prints or puts into words. That includes a trace, the list of
  what's in a passage's way, and the count before a revision is taken in. How a print breaks into
  sheets was only checked by hand.

The proofs also stop short in these ways:

- They don't rule out that the page crashes or hangs.
- The search for loops isn't proved. Its answer is checked on every call, and that check is proved to
  mean that each passage uses the next, and that every circular passage is in some loop.
- The search for a passage's words in a revision isn't proved to find them, or to refuse a repeated
  sentence. That the words it finds are the same is checked on every call.
- Some proofs need a *sound* reading, as defined under "Files and saves". They are that replies and
  resolutions reach their threads, that members get the same results, and that a new entry comes last
  and changes no address. "Shares a word" is proved as "shares some text", which is then the same.
  What the browser itself has saved isn't checked for soundness.
- Some rules are proved for one action, and only tested through a history. They are that a passage takes
  the name it's given, that one with resolved objections can be removed, that the last placing stands,
  and that a placing changes no other address.

## The rules

The proved rules must always hold, and so must the three under "The code". "Beneath" and "rests on"
mean along any chain of links.

### Where a passage stands

These are proved:

- A passage is in doubt exactly when it, or something beneath it, has an open objection or shares a
  word with a passage that has one.
- A passage is settled exactly when it and everything beneath it are checked, not in doubt and in no
  loop. Any other is called the first of these that fits: objected to, resting on a doubt, circular,
  not checked, and waiting on checks.
- One member's check is enough, and assumptions and cited results need one too. Only that member makes
  or withdraws it. It only counts while the passage has the kind, links and discharges that they saw.
  In a first version every such check counts, so undoing a stray link costs no checks.
- A passage's kind and discharges are what the last entry about each says, before any passages are
  joined. A link counts while both ends are marked, and a discharge while it's from a step or a claim
  to a temporary assumption.
- A passage supposes a temporary assumption exactly when some chain of links leads down to it without
  meeting a discharge. It can then be "Settled, supposing 13a", but never just "Settled". "Never
  discharged" lists a claim exactly when it supposes one that nothing resting on the claim discharges.
- An assumption is unused exactly when no claim rests on it, even if some steps do.
- Doubts lists each passage with an open objection once, with the other passages that it puts in
  doubt. The one that holds up the most comes first, and ties keep the draft's order.

It's only tested that nothing but an open objection crosses shared words. They make no difference to
checks, loops or assumptions, and "What if it's wrong?" follows links alone.

### Undoing and resolving

A member can only undo what they have *seen*, whatever the dates and in whatever order files are
swapped. "Seen" means that it was in the version that they had open, so a removal on version 1 leaves
a link that was made on version 2. "Older builds" gives the one exception.

These are proved:

- A link stands exactly until each making of it has been seen by someone as they cut it.
- A passage stays marked until each marking of it, and each link made to or from it, has been seen by
  someone as they removed it. A change of kind is a marking, and a link that was later cut still
  counts. After that, only an objection, past or present, can keep it marked.
- A thread is closed exactly when its objection, each reply and each reopening has been seen by
  someone as they resolved it. One resolution needn't have seen them all.
- Each objection has its own thread, and no entry, merge, revision or placing loses it or changes its
  text. Its passage is marked while it's open, even if someone had removed the mark.
- A removed mark keeps its links, checks and threads, for if those words are marked again.

These are only tested:

- Anyone may resolve or reopen an objection, and posts can't be edited or deleted. A member is only a
  name, so the page trusts the circle.
- A thread names each member who resolved it, until someone who has seen that resolution reopens it or
  resolves it again. If it's still open, it says that they hadn't seen all of it.
- A post keeps its line breaks, except inside a formula, and saved Markdown shows it as it was typed.
- A half-written post is kept in this browser until it's sent or its draft is removed. "Limits" says
  when one goes out of sight, and when a post loses its stars.

### Texts, addresses and the search

It's proved that no action changes an address in a first version, even a removed mark's. These are
only tested:

- Marks may overlap, and two members who mark the same words have marked the same passage. Marks that
  begin in one sentence are 7b, 7b′, 7b′′ and so on, and a new one takes the next address. Only a
  revision, a placing or a merge can change an address.
- A *lead* is a bold opening of a paragraph, such as "Lemma 2.", or an italic one that ends in a full
  stop, such as "Proof." A click on the sentence leaves it out.
- A text is read as LaTeX if it has `\begin{document}`, `\begin{proof}` or `\section{`, and its
  comments are then left out. A % isn't a comment in a web address, `\verb`, `verbatim`, `Verbatim` or
  `lstlisting`. Nor is it one straight after a digit, in a text with no `\begin{document}`.
- A formula's bars are drawn as they're written, so `||x||` has two single ones on each side.
- The search for a link offers the passage with exactly the typed address, then those with exactly that
  name, whatever the capitals, and then any others that have the text. Within each, the nearest come
  first. An address's number is only matched from its first digit.
- If every passage with that address or name is already used or is the selected one, the page says so
  and Enter does nothing. The others can still be chosen, by a click or the arrows.

### Exports

A claim's *proof* is the steps and temporary assumptions that it rests on without going through another
claim. These are proved:

- An export has the claim and everything beneath it, once each, and nothing else. No passage comes
  before one that it rests on, unless the two are in a loop together. This outranks the layout below.
- The claims keep the author's order, and so do the passages inside each section. But a passage may be
  put off if it rests on a later one, and a claim comes after its proof.
- "Given" has only assumptions and cited results. Those that rest on no other kind of passage open the
  export.
- Each claim ends a section, in which it's the only claim. The steps and temporary assumptions there
  are from its proof, or from that of a claim in a loop with it. The section has "To prove:" and the
  claim's words exactly when the claim has a proof.

These are only tested:

- A section is headed "Proof of Lemma 3 (9a)", or "Proof of 9a" if its claim has no name. A claim with
  no proof is headed "Lemma 3 (9a)" or "Claim 9a". An exported step or temporary assumption is treated
  as a claim, but is headed "Leading to 13b" and has no "To prove:".
- A step that two proofs share is only set out in the first, and the second is still headed "Proof of".
- An assumption or a cited result that rests on another kind of passage has a later "Given", straight
  after the last section that it needs. If that section needs it too, it stays inside. If it's the
  passage that was exported, steps that are in no claim's proof are "Leading to" it.
- A step that a loop of claims rests on, and that isn't in the loop, comes no later than the loop's
  first section.
- An open objection to a passage outside the export is quoted, with that address, under each exported
  passage that shares a word with it.
- The page, the print, the copy and the saved Markdown have the same headings and passages. In print, a
  heading never ends a sheet.
- A formula that's too wide for A4 goes on over several lines at its full size, breaking after a sign
  where it can. On narrower paper, it may be shrunk too.

### Revisions

A passage is *unchanged* if the sentences that it touches stand, whole and word for word, exactly once
in each version, or else its paragraph does. Spacing doesn't count. It then goes to its words, wherever
they've moved. Any other passage *needs a place*, through any later revisions, until a member gives it
one.

These are proved:

- A version is read with just the work on it and on those that lead to it, whenever that was done. So
  work never reaches an earlier version.
- A passage keeps its kind, name, links, discharges and threads. It only gets other words if a member
  has placed some passage on those words.
- Passages that come to the same words are joined. The joined one has all their links, discharges and
  threads and no others, except that it never uses itself. Its kind and name are each from one of them.
- A check never counts once its passage has been reworded, or one that it directly uses or discharges
  has.
- A passage that needs a place has an address that begins with "earlier", and comes last in the draft's
  order. It stays in the argument and can't be checked, so nothing that rests on it is settled.

These are only tested:

- A revision follows the latest version of the open draft, even if an earlier one is on the screen.
  It's refused if it has the words and paragraphs of a version so far, however its lines are broken.
- A passage shows any other address that it has had, and an earlier post says which version it was
  written on. "Earlier 12c" becomes "earlier 12c (version 1)" once that's not the version before.
- Two passages that shared a word still do, until both have a place.
- **Changes** lists the passages that need a place, and the new or reworded sentences that have a word
  outside every mark. Those are new since the version before, or since the oldest one whose passage
  still needs a place.
- A passage is offered the sentence that shares the most words with it, and the earliest in a tie. Each
  word counts once, whatever its capitals and punctuation.
- The last placing stands, and one on a later version outranks any on an earlier. A placed passage
  takes an address as a new mark would. If it's placed again in the same sentence, it keeps that
  address, unless another passage has been on its words.
- Joined passages have the kind that either was last marked as. Placing one again parts them, but only
  in the version where they were joined. Each that was marked then has the links that were made
  meanwhile, and a new objection stays with the one that was there first. A removal or a cut reaches
  each of them while they're joined.
- A passage's checks *lapse* at each revision that doesn't leave it unchanged, and at each placing that
  moves it. So do those of each passage that directly uses or discharges it. They don't come back if
  it's put back, apart from one case under "Limits".
- Other checks are kept. Two members who accept the same offer keep theirs, and so does a passage that
  another is placed on, unless it gets another kind or new links. Checking or unchecking an earlier
  version leaves a member's check of a later one.

### Files and saves

A reading is *sound* if each version has a sentence, no two entries have one id, no entry is numbered
absurdly high, and each entry is about whole words of a paragraph, in its own version or an earlier one.
A placing has to be on words of its own version.

These are proved:

- A reading's file reads back unchanged exactly when the reading is sound. It stays sound after a merge
  with another sound one, and after an action on whole words that has a new id.
- A merge keeps every entry of both copies, and adds nothing else. If that would give one id to two
  entries, one was edited by hand, and the merge is refused and changes nothing.
- Members who have the same entries for a version get the same results. The replay goes by how long a
  history each author had, and then by date, so an entry comes after all that its author had seen.
- Removing a draft, resetting the sample and discarding a damaged save each wait for a yes in a dialog.
  This proof rests on Stet's experimental model of a page, and doesn't say that the right draft goes,
  or that no other code erases anything.

These are only tested:

- A file holds one version, and the texts and work that were carried into it. Merging it adds that
  version to the menu, and gives each version that's here its share of the work. If a later version is
  open, it stays open. A damaged or unsound file is refused.
- Removing a version, or resetting the sample, takes no work from the other versions.
- Two tabs keep each other's work.

## Limits

These include the known bugs.

### Reading a text

- The page reads a common part of TeX. It drops emphasis from LaTeX, and a footnote runs on in its
  sentence. It leaves other commands in sight, with these exceptions:
  - An unread command loses its braces, so `\floor{n/2}+1` looks like `\floor{n/2+1}`. That goes for
    `\over` too, and for `\abs` or any other command from `\DeclarePairedDelimiter`.
  - A `Bmatrix` loses its braces, a `\let` in the preamble is ignored, and a `\renewcommand` outlasts
    its environment. Each shows another formula, with no sign that it's wrong.
- An `\overline` may be drawn over just part of a bracket or a fraction.
- A formula that ends in `\ ` shows a backslash, and isn't closed in saved Markdown.
- A `$` inside an inline formula's `\text`, or an empty `$ $`, turns prose into a formula.
- A displayed formula inside a Markdown quotation shows each line's `>` as a sign.
- Numbers may differ from the PDF's where a paper has chapters, appendices, `\setcounter`,
  subequations, lists numbered (i) or (a), or theorems that are lettered or numbered within another.
  A space before the `[` of a `\newtheorem` garbles its title and number.
- A lemma inside `\iffalse` or a `comment` is still read and counted, so it stays settled when a
  revision cuts it that way.
- Without `\begin{document}`, `x^2% a comment` keeps its comment, and "50 %" or "$p$%" loses the rest
  of its line unless it's written `\%`. Only a revision brings those words back.
- A sentence runs on after "Theorem A.", and after a display that has anything after its full stop,
  such as `\end{split}`. An item of a Markdown numbered list takes the next item's number.
- A formula in a bold opening ends that lead early, and a LaTeX line that begins with `\#` becomes a
  heading, which can't be marked.
- Any bold opening is a lead, so `**No** prime divides N` is marked without its "No", and a bold
  "Proof." names the first step.

### Revising and merging

- "Unchanged" is about marked words, and not their meaning. A passage keeps its checks if it moves
  into another proof, or if a symbol's definition, an unmarked hypothesis, a lead, a heading or some
  emphasis changes.
- One comma, `a+b` for `a + b`, or a split or a join unsettles every passage that touches a sentence.
  So does a new number, and thus one new equation unsettles the later ones. A repeated sentence needs
  a place after any change to its paragraph.
- A passage of several sentences is found as one run, so nothing may come between them. One that
  takes in a lead needs a place if that lead changes.
- Changes doesn't list a sentence that was cut, or a lead that was changed.
- An author can't go back to an earlier text, since that revision is refused.
- Members who take in different revisions, or who skip one, get separate versions. Those share only
  the work on the versions that they have in common.
- A merge can move a passage that nobody placed, and doesn't say so. That happens when one member
  has placed a passage that another had joined to it in an earlier version.
- When two members mark different words of one sentence apart, a merge may give one of the marks
  another address, and doesn't say so. The same goes for two tabs that haven't heard of each other.
- A check that lapsed when its passage, or one that it uses, was placed again can come back. That
  happens if the placed passage is put back on the words of another passage.

### On the page

- One shared word puts a passage in doubt, even if the objection is about other words.
- A post can lose a `**` that isn't emphasis, as in `2 ** k here, and not 2 * k`.
- A half-written post goes out of sight if a merge closes its thread, or if a placing joins its
  passage to another. It doesn't follow its passage into a revision.
- The minutes list a repeated action once a day, so they can end on the opposite of what a member
  did last. They use today's clock offset, so an entry from near midnight can have the wrong day.
- Going to a passage in a long draft with many displayed formulas can stop short of it.
- The keys choose a sentence or a marked passage. Part of a sentence, or several, needs a pointer.
- An export may fold a formula that would just fit, and may part a matrix or a `cases` that's taller
  than a sheet through a line. Elsewhere a wide formula scrolls, or fades out in a one-line row.
- The longest draft that's tested has 15,000 words and 600 passages. Opening, revising or exporting
  it takes a few seconds, and an objection takes about one.

### Older builds

An *older build* is an earlier release of this page. Its files and saves still open and merge.

- Its removals, cuts and resolutions don't say what their author had seen. Each undoes all that's
  replayed before it, even work that its author never saw. Only a later marking or an objection
  brings back a passage that it removed, and a link doesn't.
- It can't read a file or a save that has a newer removal or cut. The oldest can't read a revision,
  or a newer resolution or reopening. It calls such a save damaged, and offers to discard it.
- Its readings have their addresses changed once, where a mark had been removed.
- It may convert LaTeX differently, and files only merge if their text is the same. So one member
  should start a draft, or take in a revision, and send the file round.
- It let in some hand-edited files that are now refused. A draft that took one in still opens, but
  the file that it saves is refused. The only way back is to remove the draft and its versions, with
  any work that hasn't been shared, and merge a good copy.

## The code

The code is in site/src, and a member's action goes through it in this order.

1. views/ draws the page, and state/ has its vars. They ask for each change with a `Request`.
2. recording.stet turns that into the `Act`s that are saved, and fills in what the member had seen. An
   entry names a passage by its *origin*, the words that it was first marked on. The versions' texts
   are laid end to end, so a span also says which version it's in.
3. rules/reading.stet replays the entries into a `Said` for each origin, whose `Presence` says whether
   it's marked.
4. rules/trails.stet follows each origin to where it is now, and rules/joined.stet makes one `Passage`
   of those that are on the same words.
5. survey.stet gathers the marks and findings. verdicts.stet and excerpt.stet put them into words.

text/ reads drafts and formulas, map/ lays out the map, and family.stet shares work between versions.

In rules/, effects.stet, replaying.stet and carrying.stet say what the code has to give, and the lemmas
are in the two proofs/ folders. model.tests, revision_model.tests and outline_model.tests have slow
models. Keep all of those apart from the code that they check. The page tests share helpers.tests and
samples.tests, and the others share readings.tests and circles.tests.

Three things must always hold:

- A saved reading is never written over. Each action or merge is a record of its own, in
  state/shelf.stet.
- text/words.stet goes on splitting a text at the same places, or the files that members already have
  would be refused.
- text/wording.stet goes on finding the same passages unchanged, since that's worked out afresh, and
  isn't in a file.

The page uses Stet's look, icons, panes, zoomable, tabs, menus, dialogs, toasts, tooltips, combobox,
shortcuts and uploads. It leaves these parts:

- **extra/undo** restores a whole earlier value, which would drop entries that were merged since.
  Each action has its opposite instead.
- **MultiSelect** shows chips, and a link needs a row with its passage's words.
- **extra/data_table** sorts columns, and doubts and claims are cards in a fixed order.
- **extra/diff_view** can't draw formulas, so a placed passage shows both its wordings whole.
- **extra/tree_view** needs a tree, and an argument shares its lemmas and may have loops.
