// A circle that's six weeks into a draft, for the first visit. The draft's faults are deliberate.
import ../rules/entries { Act, Span }
import ../rules/kinds { Kind }
import ../rules/reading { Reading }
import ../survey { Survey }
import ../text/versions { Versions }

const source: Str = embed "bertrand.md"

pub const sample_reading: Reading = hold_meetings()

// Takes the minutes of a meeting. Passages are named by their addresses.
type Meeting { reading: Reading, texts: Versions, now: Moment, speaker: Text = "" }

fn hold_meetings() -> Reading {
  first_evening = Moment.from_ms(1_794_502_800_000)  // Thursday, 12 November 2026.
  var meeting = Meeting {
    reading: Reading { draft: source },
    texts: Versions.of(source),
    now: first_evening,
  }

  meeting.read_first_lemmas()
  meeting.now = first_evening + 24h * 14
  meeting.read_induction()
  meeting.now = first_evening + 24h * 21
  meeting.read_main_proof()
  meeting.now = first_evening + 24h * 35
  meeting.read_consequences()
  meeting.reading
}

fn Meeting.read_first_lemmas(edit self) {
  @speaker = "Sophie"
  @mark("3a", :assumption)
  @mark("3b", :assumption)
  @mark("4b", :citation, name: "Binomial theorem")
  @mark("4c", :citation, name: "Legendre’s formula")
  @mark("6a", :step, uses: "4b")
  @mark("6b", :step, uses: "3a 6a")
  @mark("5a", :assertion, uses: "6b")
  @mark("8a", :step, uses: "3a 4c")
  @mark("8b", :step, uses: "8a")
  @mark("7a", :assertion, uses: "8b")
  @mark("10a", :step, uses: "3a 8a")
  @mark("10b", :step, uses: "10a")
  @mark("9a", :assertion, uses: "10b")
  @check("Srinivasa", "3a 4b 4c 6a 6b 5a 8a 8b 7a 9a")

  thread = @object("Emmy", "10a", `This fails for $n = p = 2$, where $p^2 = 2n$.`)
  @reply("Sophie", "10a", thread, `We have $n \ge 5$ from 3a, so $p^2 > 4n^2/9 > 2n$.`)
  @speaker = "Emmy"
  @record("10a", :old_resolve(thread))  // Members' files have it in this form.
  @check("Emmy", "10a 5a")
}

fn Meeting.read_induction(edit self) {
  @speaker = "Carl"
  @mark("12a", :temporary, name: "Induction hypothesis")
  @mark("12b", :step)
  @mark("12c", :step, uses: "4b")
  @mark("12d", :step, uses: "12a 12b 12c")
  @mark("12e", :step, uses: "12d")
  @record("12e", :discharge(@span("12a")))
  @mark("11a", :assertion, uses: "12e")
  @check("Sophie", "12a 12b 12d 12e 11a")

  thread = @object("Emmy", "12c", `One term only gives $M \le 2 \cdot 4^m$. Where does the 2 go?`)
  @reply("Carl", "12c", thread, `It appears twice, since $\binom{2m+1}{m} = \binom{2m+1}{m+1}$.`)
  @reply("Emmy", "12c", thread, "Then the draft has to say so. I’ll write to the author.")
}

fn Meeting.read_main_proof(edit self) {
  @speaker = "Srinivasa"
  @mark("13a", :temporary, name: "No prime in the gap")
  @mark("13b", :step, uses: "9a 13a")
  @mark("13c", :step, uses: "7a")
  @mark("13d", :step, uses: "5a 11a 13b 13c")
  @mark("13e", :step)
  @mark("13f", :step, uses: "13d 13e")
  @record("13f", :discharge(@span("13a")))
  @mark("14a", :citation, name: "Landau’s primes")
  @mark("14b", :step, uses: "14a")
  @mark("2a", :assertion, uses: "13f 14b")
  @check("Carl", "13a 13b 13c 13d 13f 14a 14b 2a")
  _ = @object("Sophie", "13e", `I believe it at $n = 4000$, but why does it stay true after that?`)
}

fn Meeting.read_consequences(edit self) {
  @speaker = "Emmy"
  @mark("16a", :step, uses: "2a")
  @mark("15a", :assertion, uses: "16a")
  @mark("17a", :assumption)
  @mark("18a", :assertion)
  @mark("21a", :step, uses: "17a 18a")
  @mark("20a", :assertion, uses: "21a")
  @mark("19a", :step, uses: "20a")
  @record("18a", :link(@span("19a")))
  @mark("23a", :temporary)
  @mark("23b", :step, uses: "20a 23a")
  @mark("22a", :assertion, uses: "23b")
  @check("Srinivasa", "17a 18a 19a 20a 21a")
  _ = @object("Carl", "23b", `The case where $m$ is prime never comes back.`)
}

fn Meeting.span(self, address: Str) -> Span {
  text = @texts.latest().text
  text.sentences().first_where(span => text.address_of(span) == address)
    else panic("the sample has no sentence {address}")
}

// Returns the new entry's id.
fn Meeting.record(edit self, address: Str, act: Act) -> ignorable Text {
  id = "sample-{@reading.entries.size}"
  @now += 2m
  @reading.record(@span(address), act, id, @speaker, @now)
  id
}

fn Meeting.mark(edit self, address: Str, kind: Kind, name: Str = "", uses: Str = "") {
  @record(address, :mark(kind))
  if not name.is_empty() { @record(address, :rename(name)) }
  for base in uses.words() { @record(address, :link(@span(base))) }
}

fn Meeting.check(edit self, by: Str, addresses: Str) {
  @speaker = by
  survey = Survey.of(@reading, @texts)
  for address in addresses.words() {
    basis = survey.find(@span(address))?.basis else panic("{address} isn't marked yet")
    @record(address, :check(basis))
  }
}

fn Meeting.object(edit self, by: Str, address: Str, text: Str) -> Text {
  @speaker = by
  @record(address, :object(text))
}

fn Meeting.reply(edit self, by: Str, address: Str, thread: Str, text: Str) {
  @speaker = by
  @record(address, :reply(thread, text))
}
