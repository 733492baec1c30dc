# Proof Reading Circle

A page for a group that reads a long proof together. Mark its assumptions and steps, link what each
one uses, and see how far a single doubt spreads. It opens on a sample: four members, six weeks into
a faulty draft of Bertrand's postulate. There's no server, and your work stays in your browser.

It's written in Stet, whose pages are experimental. This one has only been tried in Chromium.

    stet run --watch    # serves it at http://127.0.0.1:8080 (needs Node 22.15 or later)
    stet test           # the page tests need Chromium
    stet prove

## Using it

1. **New draft** takes LaTeX, or Markdown with `$formulas$`.
2. **Click a sentence,** or select any words, and say what they are. A passage's tag is its address,
   so 12c is the third sentence of paragraph 12.
3. **Link** it to what it uses, and then **check** it or **raise an objection**.
4. **Doubts** ranks the passages that have open objections, and **Trace it** shows one's reach in the
   draft and on the map. **Loose ends** has the loops, and the unused and undischarged assumptions.
5. **Export** gives just the passages that lead to a claim, to read, print or save as Markdown.
6. **Share** saves the circle's file, and merges other members' files into yours. **Minutes** says
   who did what. Press `?` for the keys.

## Where the brief was silent

The owner may want any of these decided otherwise.

- One member's check is enough, and assumptions and cited results need one too.
- Checks alone don't settle a passage. An open objection or a loop beneath it also holds it back.
- A check only counts while the passage has the kind, links and discharges that its checker saw. So
  cutting a link to a doubt doesn't settle anything that was checked with that link.
- A claim that carries a temporary assumption can be settled, but only as "Settled, supposing 13a".
- Steps and claims can discharge. A link that goes round the discharge still brings the assumption.
- An assumption is unused if no claim rests on it, even if some steps do.
- A doubt's weight is the number of other passages that rest on it. Ties keep the draft's order.
- Anyone may resolve or reopen an objection. Posts can't be edited or deleted. A member is only a
  name, so the page trusts the circle.
- Marks may overlap. Two members who mark the same words have marked the same passage.
- A removed mark keeps its links, checks and threads, which come back if those words are marked again.

## The rules, and what's proved

These are proved for every argument, in site/src/rules. "Beneath" means along any chain of links.

- **Shading.** A passage counts as in doubt exactly when it, or something beneath it, has an open
  objection.
- **Settling.** A passage is settled exactly when it and everything beneath it are checked, have no
  open objection and are in no loop. So nothing that's settled uses something that isn't.
- **Checks.** A passage counts as checked exactly when someone checked it as it now stands. Nobody's
  check is made or withdrawn under another name.
- **Temporary assumptions.** A passage carries one exactly when some chain of links leads down to it
  past no discharging step. Only a step or a claim that a member marked so discharges it.
- **Unused assumptions** are exactly those that no claim rests on.
- **The ranking** has every passage with an open objection, with just what rests on it, largest first.
- **An export** has the claim and everything beneath it, once each, and nothing else. No passage comes
  before one that it rests on, unless the two are in a loop together.
- **Objections.** No action loses or rewords one, only resolving it closes it, and a passage can't be
  removed while one is open.
- **Merging** keeps every entry of both copies, and adds nothing else.

Loops come from a search that isn't proved. Its answer is checked on every call: each passage uses
the next, and every circular passage is in some loop that's shown.

The rest is only tested:

- that a click records the right entry, and that replaying the entries gives the right marks, links
  and discharges
- that members who swap files in any order end up with the same marks and threads
- which claims are listed under "Never discharged", and which of "Circular", "Not checked" and
  "Waiting on checks" an unsettled passage is called
- that an export otherwise keeps the author's order, and its wording
- reading LaTeX, Markdown and formulas, laying out the map, saving, and all that the page draws

## Limits

- A draft's text is fixed once the reading begins. A revision is a new draft, with no marks.
- It reads a common part of TeX, and leaves other commands in sight. It drops emphasis from LaTeX,
  and numbers only the equations that have labels, so those numbers may differ from the PDF's.
- If two tabs of one browser change a draft at the same instant, the later save wins.
- The longest draft that's tested has 15,000 words and 600 passages. There it took a few seconds to
  open, and about a second for an objection to shade nearly all of it.

## The code

A reading is its draft and a list of signed entries, and all else is worked out from those. In
site/src, rules/ has the proved rules, text/ reads drafts, map/ lays out the map, survey.stet gathers
what's shown, state/ has the vars, and views/ draws them.

The page uses Stet's look, icons, panes, zoomable, tabs, menus, dialogs, toasts, tooltips, combobox,
shortcuts and uploads. It leaves these parts:

- **extra/undo** restores a whole earlier value, which would drop entries that were merged since.
  Each action has its opposite instead.
- **MultiSelect** shows chips, and a link needs a row with its passage's words. It's a Combobox.
- **extra/data_table.** Doubts and claims are cards in a fixed order, with no columns to sort.
- **extra/tree_view.** An argument shares its lemmas and may have loops, so it isn't a tree.
