# Proof Reading Circle

A page for a group that reads a long proof together. Mark its assumptions and steps, link what each
one uses, and see how far a single doubt spreads. It opens on a sample: four members, six weeks into
a faulty draft of Bertrand's postulate. There's no server, and your work stays in your browser.

It's written in Stet, whose pages are experimental. This one has only been tried in Chromium.

    stet run --watch    # serves it at http://127.0.0.1:8080 (needs Node 22.15 or later)
    stet test           # the page tests need Chromium
    stet prove

## Using it

1. **New draft** takes LaTeX, or Markdown with `$formulas$`.
2. **Click a sentence,** or select any words, and say what they are. A passage's tag is its address,
   so 12c is the third sentence of paragraph 12.
3. **Link** it to what it uses, and then **check** it or **raise an objection**.
4. **Doubts** ranks the passages that have open objections, and **Trace it** shows one's reach in the
   draft and on the map. **Loose ends** has the loops, and the unused and undischarged assumptions.
5. **Export** gives just the passages that lead to a claim, proof by proof, to read, print or save as
   Markdown.
6. **Share** saves the circle's file, and merges other members' files into yours. **Minutes** says
   who did what. Press `?` for the keys.
7. **Take in a revision…**, in the drafts menu, carries the reading over to the author's new text.
   **Changes** then lists the passages that need a place, and the new sentences.

## Rules that the brief doesn't give

- One member's check is enough, and assumptions and cited results need one too.
- Checks alone don't settle a passage. An open objection or a loop beneath it also holds it back.
- A check only counts while the passage has the kind, links and discharges that its checker saw. So
  cutting a link to a doubt doesn't settle anything that was checked with that link. It counts again
  once the passage is back exactly as its checker saw it, so undoing a stray link costs no checks.
- A claim that carries a temporary assumption can be settled, but only as "Settled, supposing 13a".
- Steps and claims can discharge. A link that goes round the discharge still brings the assumption.
- An assumption is unused if no claim rests on it, even if some steps do.
- A doubt's weight is the number of other passages that rest on it. Ties keep the draft's order.
- Anyone may resolve or reopen an objection. Posts can't be edited or deleted. A member is only a
  name, so the page trusts the circle.
- A thread is closed exactly when its objection, each reply and each reopening has been seen by
  someone as they resolved it. One resolution needn't have seen them all, and neither the dates nor
  how busy a member was makes a difference. "Seen" means that it was in their copy.
- A thread that a merge leaves open in this way says who resolved it without seeing all of it, and its
  mark comes back if it was removed. A closed one names each member who resolved it apart. A resolution
  is no longer named once someone who has seen it reopens the thread, or resolves it again.
- A file that has another form of an entry you already have is refused whole, since one of the two
  was edited by hand and the page can't tell which.
- A post keeps its line breaks and blank lines, on the page and inside an export's quotation. A break
  inside a formula is only a space, as in TeX. Saved Markdown has `1\.` for a line's `1.`, and the like,
  so that it's shown as typed.
- A half-written objection or reply stays in this browser until it's sent, or its draft is removed.
- The search for a link offers the passage with exactly the typed address, then those with exactly that
  name, whatever the capitals, and then any others that have the text. Within each, the nearest come
  first. An address's number is only matched from its first digit. If every passage with that address or
  name is already used or is the selected one, the page says so and Enter does nothing. The others can
  still be chosen, by a click or the arrows.
- Marks may overlap. Two members who mark the same words have marked the same passage.
- A passage that shares a word with one that has an open objection rests on that doubt, and so does
  all that rests on it. They count in its weight and its trace, and name it among what's in their way.
  Only a passage's own open objection crosses an overlap, so "What if it's wrong?" follows links alone.
- Sharing words isn't a link. It makes no difference to checks, loops, temporary and unused
  assumptions, or an export's passages. An open objection to a passage outside an export is quoted,
  with that address, under each exported passage that shares a word with it.
- A member can only undo what they have seen. A link stands until each making of it has been seen by
  someone as they cut it. A passage stays marked until each marking of it, and each link made to or
  from it, has been seen by someone as they removed it. That includes a link that was later cut, and a
  change of kind is a marking. A check, a name, a discharge or a placing doesn't keep it marked.
- Neither the dates nor how busy a member was makes a difference to that. "Seen" means that it was in
  the version that they had open, so a removal on version 1 leaves a link that was made on version 2.
- A removed mark keeps its links, checks and threads, which come back if those words are marked again.
- Marks that begin in one sentence are 7b, 7b′, 7b′′ and so on. A removed mark keeps its address, and
  has it again if it comes back. A new mark takes the next one, so there may be gaps.

## An export's headings

A claim's *proof* is the steps and temporary assumptions that it rests on without going through another
claim. The *reading order* is the author's, except that a passage is put off until after all that it
rests on.

- Assumptions and cited results come first, under "Given". That's left out if there are none.
- Each claim then has a section, in reading order. It's headed "Proof of Lemma 3 (9a)", or "Proof of 9a"
  if it has no name. "To prove:" and the claim's whole words follow, then its proof in reading order,
  and then the claim.
- A claim with no proof is headed "Lemma 3 (9a)" or "Claim 9a", and has no "To prove:".
- An exported step or temporary assumption is treated as a claim. It's headed "Leading to 13b", or
  "Leading to Induction hypothesis (12a)" if it has a name, and has no "To prove:".
- The page, the print, the copy and the saved Markdown have the same headings and passages, in the same
  order. In print, a heading is never the last thing on a page.
- A formula that's too wide for A4 goes on over several lines, at its full size, on the page and in print.
  A line ends in a sign where it can. A wide numerator, root, script or cell is folded where it stands,
  and a matrix with too many columns goes on below. On narrower paper, a formula may be shrunk too.

Two rules outrank that layout: an export has each passage once, and none comes before one that it rests
on, unless the two are in a loop together. They clash with it in three cases.

- **A step that two proofs share** is only set out in the first. The Theorem's export has 8a under
  Lemma 2, and Lemma 3's proof says that it uses 8a. A claim is still headed "Proof of" if all of its
  proof has come earlier.
- **An assumption or a cited result that rests on a step, a temporary assumption or a claim** has a
  later "Given", straight after the last section that it needs. If that section needs it too, it stays
  inside. If it's the passage that was exported, steps that are in no claim's proof are "Leading to" it.
- **Claims in a loop** rest on each other's proofs. So a step that the loop rests on, and that isn't in
  the loop, comes no later than the loop's first section, even if it's from another claim's proof.

## Revisions

**Versions**

- A revision follows the latest version of the open draft, even if an earlier one is on the screen.
  It's refused if it has the words and paragraphs of a version so far, however its lines are broken.
- Work on a version reaches every later one, whenever it's done or merged, and never an earlier one.
  Removing a version, or resetting the sample, leaves the others as they are.
- A file holds one version, and the texts and work that were carried into it. Merging it adds that
  version to the menu, and gives each version that's here its share of the work. If a later version
  is open, it stays open.

**What's carried**

- Every marked passage keeps its kind, name, links, discharges and threads. It shows any other address
  that it has had, and an earlier post says which version it was written on.
- A passage is *unchanged* if the sentences that it touches stand, whole and word for word, exactly
  once in each version, or else its paragraph does. It then goes to its words, wherever they've moved.
  A line break or several spaces count as one space.
- Any other passage *needs a place*, and goes on needing it through later revisions. It's called
  "earlier 12c", or "earlier 12c (version 1)" once that's not the version before. It keeps its earlier
  words, comes last in the draft's order and stays in the argument. It can't be checked.
- Two passages that shared a word still do, until both have a place.

**Placing**

- Changes lists the new or reworded sentences that still have a word outside every mark. They're new
  since the version before, or since the oldest one that a passage is still waiting from.
- A passage is offered the one that shares the most words with it, and the earliest in a tie. Each
  word counts once, whatever its capitals and punctuation. Only a member places a passage.
- A placed passage takes an address as a new mark would, and no other address changes. If it's placed
  again in the same sentence, it keeps its address, unless another passage has been on its words.
- The last placing stands, and one on a later version outranks any on an earlier. Whatever was said
  of the passage meanwhile goes with it.
- Passages on the same words are one passage, with the links and threads of both. It has the kind that
  either was last marked as. Placing one of them again parts them, but only in the version where they
  were joined. Each that was marked then has the links that were made meanwhile, and a new objection
  stays with the one that was there first.

**Checks**

- Unless a passage is unchanged, its earlier checks lapse, and so do those of each passage that directly
  uses or discharges it. So a check of one that uses a waiting passage lapses at the next revision.
- Checks that were made before a passage is placed, or placed again, lapse in the same way, and don't
  come back if it's put back. A second placing on the very same words changes nothing, so two members
  who accept the same offer keep their checks.
- A passage that another is placed on keeps its own checks, unless that gives it another kind or new
  links. Checking or unchecking an earlier version leaves a member's check of a later one.
- Rewording resolves no objection.

## The rules, and what's proved

Each thing that a member does is saved as an *entry*. A *reading* is a draft, its revisions and its
entries, and the page works everything out by replaying those. The rules below are proved for every
reading, apart from the gaps that follow them. They cover what's worked out, and not how it's drawn or
printed. "Limits" has the known bugs.

"Beneath" and "rests on" mean along any chain of links. In the ranking, a doubt also reaches the
passages that share a word with it.

- **Shading.** A passage is in doubt exactly when it, or something beneath it, has an open objection or
  shares a word with a passage that has one.
- **Settling.** A passage is settled exactly when it and everything beneath it are checked, not in
  doubt and in no loop. So nothing that's settled uses something that isn't. Any other passage is
  called the first of these that fits: objected to, resting on a doubt, circular, not checked, and
  waiting on checks.
- **Checks.** A passage only counts as checked if someone checked it as it now stands. In a first
  version, every such check counts. Only a member's own action makes or withdraws their check.
- **Rewording.** A check never counts once its passage has been reworded, or one that it directly uses
  or discharges has. Nothing is settled while it, or anything beneath it, needs a place. Only marked
  words are compared, so a change to an unmarked hypothesis or a bold opening lapses no check.
- **Carrying.** In a revision, a passage keeps its links, discharges and threads, and its kind and name.
  Passages that come to the same words are joined. The joined one has all their links, discharges and
  threads and no others, except that it never uses itself. Its kind and its name are each from one of
  them. A passage only gets other words if a member has placed some passage on those words.
- **Kinds and discharges** are what the last entry about each says, before any passages are joined.
  "Last" is in the replay's order, which needn't be the clock's. A link counts while both ends are
  marked, and a discharge while it's from a step or a claim to a temporary assumption.
- **Removals and cuts** each list the markings and links that they undo. A link stands exactly when some
  making of it isn't listed by a later cut. A passage stays marked while a marking of it, or a link to
  or from it, isn't listed by a later removal, and after that only an objection, past or present, can
  keep it. So work that no remover or cutter had survives, in whatever order files are swapped. The
  exception is an older build's removal or cut, which goes by its place in the replay.
- **Temporary assumptions.** A passage is said to suppose one exactly when some chain of links leads
  down to it without meeting a step that discharges it. The passage is then never called just
  "Settled". "Never discharged" lists a claim exactly when it supposes one, and no step that rests on
  the claim discharges it.
- **Unused assumptions** are exactly those that no claim rests on.
- **The ranking** has each passage with an open objection once, with just what rests on it. The one
  that holds up the most comes first, and ties keep the draft's order.
- **An export** has the claim and everything beneath it, once each, and nothing else. No passage comes
  before one that it rests on, unless the two are in a loop together. The claims keep the author's
  order, and so do the passages inside each section. The exceptions are that a passage may be put off
  if it rests on a later one, and that a claim comes after its proof.
- **An export's sections.** Each claim ends a section, in which it's the only claim. The steps and
  temporary assumptions there are from its proof, or from that of a claim in a loop with it. The section
  has "To prove:" exactly when the claim has a proof, and the words that follow are that claim's.
  "Given" has only assumptions and cited results. Those that rest on no other kind of passage open the
  export.
- **Objections.** Each has its own thread. No later entry, merge, revision or placing loses one or
  changes its saved text. Only resolving it closes it, and a passage can't be removed while one is open.
- **Resolutions.** A resolution lists what its author has seen, which is just that thread's entries in
  their copy. A thread is closed exactly when its objection, each reply and each reopening is listed by
  a later resolution. So a reply that no resolver had keeps it open, in whatever order files are swapped.
  The exception is an older build's resolution, which closes all that's replayed before it.
- **Addresses.** In a first version, no action changes a passage's address, even a removed one's. The
  address of a passage that needs a place begins with "earlier".
- **Merging** a copy into a version keeps every entry of both, and adds nothing else. If that would give
  one id to two entries, it's refused and changes nothing. Members who have the same entries for a version
  get the same results, in whatever order they swapped files. A new entry comes after all that its author
  had seen in that version, whatever the clocks say.
- **Versions.** A version is read with just the entries that were saved for it and for those that lead
  to it. An earlier version that's taken out of a file has none of the work on later ones.
- **Files.** A reading's file reads back unchanged exactly when the reading is *sound*. That means that
  each version has a sentence, no two entries have one id, no entry is numbered absurdly high, and each
  entry is about whole words of a paragraph, in its own version or an earlier one. A placing has to be on
  words of its own version. A sound reading stays sound after a merge with another, and after an action
  on whole words that has a new id.
- **Removing a draft,** resetting the sample and discarding a damaged save each wait for a yes in a
  dialog.

Where the proofs stop:

- They don't rule out that the page crashes or hangs. They say what its answer is when it gives one.
- The rules take a draft's words as the page has read them. Reading LaTeX and Markdown is only tested,
  and so is deciding that two stretches have the same words, whatever their spacing and emphasis.
- "Shares a word" is proved as "shares some text", which is the same thing in a sound reading. Passages
  that shared a word go on doing so while one needs a place, but remembering where they stood in
  earlier versions is only tested.
- The search for a passage's words in a revision isn't proved to find them, or to refuse a repeated
  sentence. That the words it finds are the same is checked on every call.
- The last placing stands, and a placing changes no other address. Each is proved for a single step, and
  only tested through a whole history. Which passages a placing moves is only tested too. After a merge,
  it can move one that another member had joined to it in an earlier version.
- Loops come from a search that isn't proved. Its answer is checked on every call, and the check is
  proved to mean that each passage uses the next, and every circular passage is in some loop.
- Some rules are only proved for sound readings: that replies and resolutions reach their threads, that
  members get the same results, and that a new entry comes last and changes no address. What the browser
  itself has saved isn't checked for soundness.
- That a passage takes the name it's given, and that one with resolved objections can be removed,
  are proved for one action, and only tested through a whole history.
- The proof about removing a draft rests on Stet's experimental model of a page. It doesn't say that
  the right draft goes, or that no other code erases anything.

The rest is only tested:

- that a click records the right entry, on whole words, with a new id, with the list of what its author
  had seen, and with the words that a checker had in front of them. After every event of every page test,
  the open reading is checked to be sound.
- that a file is refused if it's damaged or unsound
- that a file is merged into the right drafts and versions, that a reading is saved and put together
  again with all its entries, that removing a version leaves the others, and that two tabs keep each
  other's work
- that a later version keeps every check that it should, that placing again lapses checks, and which
  kind and name two joined passages take. site/src/revision_model.tests compares most of that with a
  slow model, and site/src/apart.tests has three members working on three versions at once.
- that a removal or a cut reaches each of the passages that have been joined. site/src/undoing.tests has
  three members marking, linking, removing and cutting on two versions at once.
- the count before a revision is taken in, its refusal, and what Changes lists and offers
- that an address names the right sentence, that no other passage has it, and that an action on a later
  version leaves it alone
- the lists of what's in a passage's way, a trace, the objections that an export quotes, and the wording
  of verdicts and exports. site/src/model.tests compares most of that, and the findings, with a slow model.
- where an assumption or a cited result goes if it rests on a step or a claim, the wording of headings,
  and that all of a claim's words are found in the draft. site/src/outline_model.tests compares the
  sections with a slow model, except in the three cases under "An export's headings".
- that the page, the print and the Markdown show the same sections. The tests can't split a print into
  sheets, so that no heading ends a page was only checked by hand, in Chromium's PDFs.
- the search for a link. site/src/search.tests tries each of the sample's addresses and names from each
  passage.
- the names that a thread gives for who resolved it
- that all of a formula is printed. site/src/views/printing.tests measures each symbol in a window as wide
  as A4, and that a tall formula goes on to the next sheet was only checked by hand.
- drawing formulas and posts, laying out the map, and all else that the page draws

## Limits

These include the known bugs.

### Reading a text

- The page reads a common part of TeX. It drops emphasis from LaTeX, and a footnote runs on in its
  sentence. It leaves other commands in sight, with these exceptions:
  - An unread command loses its braces, so `\floor{n/2}+1` looks like `\floor{n/2+1}`. That goes for
    `\over` too, and for `\abs` or any other command from `\DeclarePairedDelimiter`.
  - A `Bmatrix` loses its braces, a `\let` in the preamble is ignored, and a `\renewcommand` outlasts
    its environment. Each shows another formula, with no sign that it's wrong.
- An `\overline` may be drawn over just part of a bracket or a fraction.
- A formula that ends in `\ ` shows a backslash, and isn't closed in saved Markdown.
- A `$` inside an inline formula's `\text`, or an empty `$ $`, turns prose into a formula.
- A displayed formula inside a Markdown quotation shows each line's `>` as a sign.
- Numbers may differ from the PDF's where a paper has chapters, appendices, `\setcounter`,
  subequations, lists numbered (i) or (a), or theorems that are lettered or numbered within another.
  A space before the `[` of a `\newtheorem` garbles its title and number.
- A lemma inside `\iffalse` or a `comment` is still read and counted, so it stays settled when a
  revision cuts it that way.
- Without `\begin{document}`, `x^2% a comment` keeps its comment, and "50 %" or "$p$%" loses the rest
  of its line unless it's written `\%`. Only a revision brings those words back.
- A sentence runs on after "Theorem A.", and after a display that has anything after its full stop,
  such as `\end{split}`. An item of a Markdown numbered list takes the next item's number.
- A formula in a bold opening ends that lead early, and a LaTeX line that begins with `\#` becomes a
  heading, which can't be marked.
- Any bold opening is a lead, so `**No** prime divides N` is marked without its "No", and a bold
  "Proof." names the first step.

### Revising and merging

- "Unchanged" is about marked words, and not their meaning. A passage keeps its checks if it moves
  into another proof, or if a symbol's definition, an unmarked hypothesis, a lead, a heading or some
  emphasis changes.
- One comma, `a+b` for `a + b`, or a split or a join unsettles every passage that touches a sentence.
  So does a new number, and thus one new equation unsettles the later ones. A repeated sentence needs
  a place after any change to its paragraph.
- A passage of several sentences is found as one run, so nothing may come between them. One that
  takes in a lead needs a place if that lead changes.
- Changes doesn't list a sentence that was cut, or a lead that was changed.
- An author can't go back to an earlier text, since that revision is refused.
- Members who take in different revisions, or who skip one, get separate versions. Those share only
  the work on the versions that they have in common.
- A merge can move a passage that nobody placed, and doesn't say so. That happens when one member
  has placed a passage that another had joined to it in an earlier version.
- When two members mark different words of one sentence apart, a merge may give one of the marks
  another address, and doesn't say so. The same goes for two tabs that haven't heard of each other.
- A check that lapsed when its passage, or one that it uses, was placed again can come back. That
  happens if the placed passage is put back on the words of another passage.

### On the page

- One shared word puts a passage in doubt, even if the objection is about other words.
- A post can lose a `**` that isn't emphasis, as in `2 ** k here, and not 2 * k`.
- A half-written post goes out of sight if a merge closes its thread, or if another passage is
  placed on its own. It doesn't follow its passage into a revision.
- The minutes list a repeated action once a day, so they can end on the opposite of what a member
  did last. They use today's clock offset, so an entry from near midnight can have the wrong day.
- Going to a passage in a long draft with many displayed formulas can stop short of it.
- The keys choose a sentence or a marked passage. Part of a sentence, or several, needs a pointer.
- An export may fold a formula that would just fit, and may part a matrix or a `cases` that's taller
  than a sheet through a line. Elsewhere a wide formula scrolls, or fades out in a one-line row.
- The longest draft that's tested has 15,000 words and 600 passages. Opening, revising or exporting
  it takes a few seconds, and an objection takes about one.

### Older builds

An *older build* is an earlier release of this page. Its files and saves still open and merge.

- Its removals, cuts and resolutions don't say what their author had seen. Each undoes all that's
  replayed before it, even work that its author never saw. Only a later marking or an objection
  brings back a passage that it removed, and a link doesn't.
- It can't read a file or a save that has a newer removal or cut. The oldest can't read a revision,
  or a newer resolution or reopening. It calls such a save damaged, and offers to discard it.
- Its readings have their addresses changed once, where a mark had been removed.
- It may convert LaTeX differently, and files only merge if their text is the same. So one member
  should start a draft, or take in a revision, and send the file round.
- It let in some hand-edited files that are now refused. A draft that took one in still opens, but
  the file that it saves is refused. The only way back is to remove the draft and its versions, with
  any work that hasn't been shared, and merge a good copy.

## The code

A reading is its draft, any revisions and a list of signed entries, and all else is worked out from
those. In site/src, rules/ has the proved rules, text/ reads drafts, map/ lays out the map,
survey.stet gathers what's shown, state/ has the vars, and views/ draws them. rules/last_word.stet
says what a replay has to give, and the lemmas are in the two proofs/ folders. rules/outline.stet divides
an export into sections, excerpt.stet words them for the page and for Markdown, and text/folding.stet
fits their formulas to the paper. search.stet finds a passage to link to.

The versions' texts are laid end to end, so a span says which version it's in. Entries name a passage
by its origin, the words that it was first marked on. rules/trails.stet follows each origin to where it
is now, rules/joined.stet makes one passage of those on the same words, and rules/carrying.stet says
what that has to keep. recording.stet turns a member's action back into entries about origins, and
family.stet shares work between the versions that a browser keeps.

Three things must always hold. A saved reading is never written over, since each action or merge is a
record of its own (state/shelf.stet). text/words.stet must go on splitting a text at the same places,
or the files that members already have would be refused. And text/wording.stet must go on finding the
same passages unchanged, since that's worked out afresh, and isn't in a file.

The page uses Stet's look, icons, panes, zoomable, tabs, menus, dialogs, toasts, tooltips, combobox,
shortcuts and uploads. It leaves these parts:

- **extra/undo** restores a whole earlier value, which would drop entries that were merged since.
  Each action has its opposite instead.
- **MultiSelect** shows chips, and a link needs a row with its passage's words. It's a Combobox.
- **extra/data_table.** Doubts and claims are cards in a fixed order, with no columns to sort.
- **extra/diff_view** compares formatted text, and can't draw formulas. A placed passage shows both
  its wordings whole.
- **extra/tree_view.** An argument shares its lemmas and may have loops, so it isn't a tree.
