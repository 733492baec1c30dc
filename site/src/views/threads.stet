// The objections to a passage, and the replies to them.
import avatar { Avatar }
import json { Json }
import storage
import widgets/relative_time { RelativeTime }
import ../rules/entries { Span }
import ../rules/said { Post, Thread }
import ../state/shelf
import ../survey { Mark }
import ../text/english { listed }
import ./math { Prose }

// What's been typed in each box, so that it outlasts a look at another passage, and a reload.
data Unsent { boxes: Map<Text, Text> = Map() }
Unsent is Json

live unsent = storage.slot("unsent", Unsent {})

pub view Threads(mark: Mark) {
  // A placing changes the mark's span, and mustn't lose what's been typed.
  origin = mark.passage.strands[0].origin

  <section class="threads">
    <h3>"Objections"</h3>
    for thread in mark.passage.threads.sorted_by(thread => not thread.is_open()) {
      <Discussion thread={thread} passage={mark.span}/>
    }
    <Composer
      topic="{origin.start}-{origin.end}"
      label="Raise an objection"
      button="Object"
      is_objection={true}
      on.send={shelf.record(mark.span, :object(value))}
    />
  </section>
}

fn box_for(topic: Str) -> Text { "{shelf.open_key} {topic}" }

// Empties a box, and returns what was in it unless that was blank.
fn take_unsent(topic: Str) -> Text? {
  box = box_for(topic)
  text = try @unsent.change(it => it.boxes.swap_remove(box))
  if text.is_blank() { none } else { text.trim() }
}

fn keep_unsent(box: Str, text: Str) { @unsent.change(it => it.boxes[box] = text) }

// Empties all the boxes of a draft.
pub fn forget_unsent(key: Str) {
  @unsent.change(it => it.boxes.retain((box, _) => not box.starts_with("{key} ")))
}

view Discussion(thread: Thread, passage: Span) {
  // A reply that's still in the box is the last word, and goes in first.
  fn resolve() {
    if take_unsent(thread.id) is some(text) { shelf.record(passage, :reply(thread.id, text)) }
    shelf.record(passage, :resolve(thread.id))
  }

  resolvers = thread.resolvers()

  <article class.open={thread.is_open()}>
    <Message post={thread.objection}/>
    for post in thread.replies { <Message post={post}/> }
    if not thread.is_open() {
      <footer>
        <span class="resolved">"Resolved by {listed(resolvers)}"</span>
        <button class="small" on.click={shelf.record(passage, :reopen(thread.id))}>"Reopen"</button>
      </footer>
    } else {
      if not resolvers.is_empty() {
        <p class="unseen">"{listed(resolvers)} resolved this without seeing all of it."</p>
      }
      <footer>
        <Composer
          topic={thread.id}
          label="Write a reply"
          button="Reply"
          on.send={shelf.record(passage, :reply(thread.id, value))}
        />
        <button class="small" on.click={resolve()}>"Resolve"</button>
      </footer>
    }
  </article>
}

pub view Message(post: Post) {
  <div class="message">
    <Avatar name={post.by}/>
    <p class="byline">
      <b>{post.by}</b> " " <RelativeTime at={post.at} is_past={true}/>
      if post.version < shelf.texts.count() {
        <span class="version">", on version {post.version}"</span>
      }
    </p>
    <p class="prose"><Prose source={post.text}/></p>
  </div>
}

view Composer(topic: Str, label: Str, button: Str, is_objection: Bool = false, on.send: Text) {
  live box = box_for(topic)
  live text = @unsent.value.boxes.get(@box) else ""

  fn send() {
    if take_unsent(topic) is some(typed) { on.send(typed) }
  }

  <form on.submit={send()}>
    <textarea
      id={if is_objection { "objection" }}
      rows="1"
      aria-label={label}
      placeholder={if is_objection { "{label}, with $TeX$ if you like" } else { Text(label) }}
      value={@text}
      on.input={keep_unsent(@box, value)}
      on.keydown.enter={if event.ctrl or event.meta { send() }}
    ></textarea>
    if @text.contains("$") { <p class="prose preview"><Prose source={@text}/></p> }
    if not @text.is_blank() { <button class="primary small">{button}</button> }
  </form>
}
