// The Changes tab, and the other controls that give a passage its place in a revision.
import ../changes
import ../rules/entries { Span }
import ../state/desk
import ../state/shelf
import ../survey { Mark }
import ./math { Words }
import ./tag { TagLink }

live new_sentences = changes.new_sentences(shelf.survey, shelf.texts)

pub view Changes() {
  live unplaced = shelf.survey.needing_a_place()

  <section class="unplaced">
    <h3>"Passages that need a place"</h3>
    if @unplaced.is_empty() { <p class="muted">"Every passage has its place."</p> }
    for mark in @unplaced {
      <div class="card">
        <p class="prose">
          <TagLink mark={mark} shows_name={true}/> " "
          <Words list={shelf.texts.words_in(mark.span)}/>
        </p>
        <Offer mark={mark}/>
      </div>
    }
  </section>
  <section class="new">
    <h3>"New or reworded, and not marked"</h3>
    if @new_sentences.is_empty() { <p class="muted">"No such sentence is left."</p> }
    for sentence in @new_sentences {
      <button class="plain prose" on.click={desk.go_to(sentence.span)}>
        <Sentence span={sentence.span}/>
      </button>
    }
  </section>
}

view Sentence(span: Span) {
  <small>{shelf.text.address_of(span)}</small> " " <Words list={shelf.text.words_in(span)}/>
}

// For a passage that needs a place. All its strands came here together, so any one stands for it.
pub view Offer(mark: Mark) {
  live offered = changes.offer_for(shelf.texts.words_in(mark.span), @new_sentences)
  live origin = mark.passage.strands[0].origin

  <div class="offer">
    if @offered is some(span) {
      <p class="muted">"The new sentence that’s most like it:"</p>
      <p class="prose offered"><Sentence span={span}/></p>
    } else {
      <p class="muted">"No new sentence shares a word with it."</p>
    }
    <p class="buttons">
      if @offered is some(span) {
        <button
          class="primary small"
          aria-label="Accept the sentence for {mark.address}"
          on.click={desk.place(@origin, span)}
        >
          "Accept"
        </button>
      }
      <button
        class="small"
        aria-label="Select words for {mark.address}"
        on.click={desk.start_placing(@origin)}
      >
        if @offered is none { "Select words…" } else { "Select other words…" }
      </button>
    </p>
  </div>
}

// What a placed passage said before. It has several wordings if several were placed on its words.
pub view EarlierWordings(mark: Mark) {
  live moved = Map.of(
    mark.passage.strands.filter_map(strand => {
      if strand.said.is_marked() { (try strand.trail.last_move?.from, strand.origin) } else { none }
    }),
    it => it,
  )

  for from, origin in @moved {
    address = shelf.survey.address_at(from, shelf.texts)

    <figure class="earlier-wording">
      <figcaption>
        <span class="muted">
          "Earlier wording: {shelf.survey.addresses[from]} in version {shelf.texts.number_of(from)}"
        </span>
        <button
          class="small"
          aria-label="Place {address} again"
          on.click={desk.start_placing(origin)}
        >
          "Place again…"
        </button>
      </figcaption>
      <p class="prose"><Words list={shelf.texts.words_in(from)}/></p>
    </figure>
  }
}
