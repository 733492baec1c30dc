// The bar along the top: which draft is open, how far the circle has got, and who is reading.
import ../state/shelf
import ./drafts { DraftMenu }
import ./help { HelpButton }
import ./members { MemberMenu }
import ./sharing { ShareButton }

pub view TopBar() {
  <header>
    <span class="name">
      <img src="/icon.svg" alt="" width="26" height="26"/>
      <span class="words">"Proof Reading Circle"</span>
    </span>
    if not shelf.is_loading {
      <title>"{shelf.text.title()} · Proof Reading Circle"</title>
      <DraftMenu/>
      <Progress/>
      <ShareButton/>
      <HelpButton/>
      <MemberMenu/>
    }
  </header>
}

view Progress() {
  live claims = shelf.survey.marks.filter(mark => mark.is_claim())
  live settled = @claims.filter(mark => mark.standing is :settled)
  live conditional_count = @settled.count(mark => not mark.supposing.is_empty())

  <div class="progress">
    if not @claims.is_empty() {
      <span class="pips" aria-hidden="true">
        for mark in @claims { <span data-tone={mark.standing.name}></span> }
      </span>
      <span>
        "{@settled.size} of {@claims.size.with_noun("claim", "claims")} settled"
        if @conditional_count > 0 { ", {@conditional_count} conditionally" }
      </span>
    }
  </div>
}
