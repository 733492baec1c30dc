import test_tabs { BrowserTab, css, open_tab }
import ../circle_file
import ../helpers {
  merge_file, open_as, save_file, select, send, start_draft, swap, take_in, toned, word,
}
import ../sample/sample { sample_reading }
import ../samples { mended }

with test_tabs

test "two members work apart, swap files, and see the same proof" {
  set_time_limit(2m)
  (ada, bo) = (open_tab("/", browser: "ada"), open_tab("/", browser: "bo"))
  start_draft(ada, "There are many primes. Multiply them and add one.", "Ada")
  ada.click(word(1, "add"))
  ada.click("Step")
  send(ada, bo)
  bo.type("Your name", "Bo")
  bo.click("Join the circle")

  select(bo, "1b")
  bo.type("Raise an objection", "Which of them?")
  bo.click("Object")
  ada.click(word(1, "many"))
  ada.click("Claim")
  ada.click("Link by clicking")
  select(ada, "1b")

  send(bo, ada)
  expect ada.is_visible("Merged 1 change from theirs.json.")
  send(ada, bo)
  expect bo.is_visible("Merged 2 changes from theirs.json.")
  for tab in [ada, bo] {
    expect toned(tab, "doubted") == "1b" and toned(tab, "shaded") == "1a"
  }

  send(bo, ada)
  expect ada.is_visible("You already have everything in theirs.json.")
}

test "a file for a draft that isn't open is merged with the work on that draft" {
  tab = open_tab("/")
  select(tab, "8b")
  tab.paste("Raise an objection", "Why at most one?")
  tab.click("Object")
  start_draft(tab, "There are many primes.", "Ada")

  merge_file(tab, circle_file.write(sample_reading))
  tab.reload()
  expect toned(tab, "doubted") == "8b 12c 13e 23b"
}

test "a file is named for its draft, its version and its member, and opens that version" {
  set_time_limit(2m)
  (ada, bo) = (open_as("Ada"), open_as("Bo"))
  save_file(ada)
  take_in(ada, mended)
  send(ada, bo)
  expect ada.downloads().map(file => file.name)
    == ["A prime between n and 2n (Ada).json", "A prime between n and 2n, version 2 (Ada).json"]
  expect bo.is_visible("theirs.json has version 2 of a draft that you have, so that’s been opened.")
  expect bo.texts(css(".bar-menu small")) == ["version 2"]
}

test "a file that isn't a circle's changes nothing" {
  tab = open_tab("/")
  merge_file(tab, `{"draft": 7}`)
  expect tab.is_visible("theirs.json isn’t a circle’s file, so nothing was changed.")
  expect toned(tab, "doubted") == "12c 13e 23b"
}

test "a file that rewords an objection is refused whole, and what's saved next can be merged" {
  var edited = copy sample_reading
  edited.entries[edited.entries.size - 1].act = :object("Never mind.")
  edited.record(edited.entries[0].passage, :object("Why?"), "new", "Bo", Moment.from_ms(0))

  (ada, bo) = (open_tab("/", browser: "ada"), open_tab("/", browser: "bo"))
  merge_file(ada, circle_file.write(edited))
  expect ada.has_text(css("body"), "theirs.json has another version of a change")
  ada.click("Close")
  expect toned(ada, "doubted") == "12c 13e 23b"

  send(ada, bo)
  expect bo.is_visible("You already have everything in theirs.json.")
}

test "an entry from a clock that's far out is shown, can be answered, and is passed on" {
  var theirs = copy sample_reading
  at = Moment.from_ms(each(-576_460_752_303_423, 576_460_752_303_423))
  theirs.record(theirs.entries[0].passage, :object("Why five?"), "new", "Bo", at)

  (ada, cy) = (open_tab("/", browser: "ada"), open_tab("/", browser: "cy"))
  merge_file(ada, circle_file.write(theirs))
  ada.click("Not now")
  expect toned(ada, "doubted") == "3a 12c 13e 23b"
  ada.click("Minutes")
  expect ada.texts(css(".day p")).has("Bo objected to 3a")

  select(ada, "3a")
  ada.click("Resolve")
  send(ada, cy)
  expect cy.is_visible("Merged 2 changes from theirs.json.")
  expect toned(cy, "doubted") == "12c 13e 23b"
}

test "a full disk is reported, and the work can still be saved as a file" {
  tab = open_tab("/")
  tab.set_storage_full(true)
  select(tab, "8b")
  tab.type("Raise an objection", "Why at most one?")
  tab.click("Object")
  expect tab.has_text(css("body"), "Your changes couldn't be saved on this device.")
  tab.click("Share")
  tab.click("Save the circle’s file")
  expect tab.downloads()[0].text().contains("Why at most one?")
}

// Opens the sample in a member's own browser, at the objection to 13e.
fn at_13e(name: Str) -> BrowserTab {
  tab = open_as(name)
  select(tab, "13e")
  tab
}

// The selected passage's verdict, and what its thread says about who resolved it.
fn outcome(tab: BrowserTab) -> List<Text> { tab.texts(css(".verdict strong, .resolved, .unseen")) }

const left_open: List<Text> = ["Objected to", "Ada resolved this without seeing all of it."]

test "a busy member's resolution doesn't close a reopening that they hadn't seen" {
  set_time_limit(3m)
  (ada, bo) = (at_13e("Ada"), at_13e("Bo"))
  for address in ["3b", "10b"] {
    select(ada, address)
    ada.click("I’ve checked this")
  }

  select(ada, "13e")
  ada.click("Resolve")
  bo.click("Resolve")
  bo.click("Reopen")
  expect outcome(bo) == ["Objected to"]

  if each(true, false) { swap(ada, bo) } else { swap(bo, ada) }
  for tab in [ada, bo] { expect outcome(tab) == left_open }

  ada.click("Resolve")
  send(ada, bo)
  for tab in [ada, bo] { expect outcome(tab) == ["Not checked", "Resolved by Ada"] }
}

test "a resolution doesn't close a reply that its author hadn't seen" {
  set_time_limit(2m)
  (ada, bo) = (at_13e("Ada"), at_13e("Bo"))
  ada.click("Resolve")
  bo.paste("Write a reply", "It still needs a proof.")
  bo.click("Reply")
  swap(ada, bo)
  ada.reload()
  select(ada, "13e")
  for tab in [ada, bo] { expect outcome(tab) == left_open }
}

test "two resolutions close a thread if they've seen all of it between them" {
  set_time_limit(2m)
  (ada, bo) = (at_13e("Ada"), at_13e("Bo"))
  ada.paste("Write a reply", "Take logarithms.")
  ada.click("Reply")
  ada.click("Resolve")
  bo.paste("Write a reply", "Compare the derivatives.")
  bo.click("Resolve")
  swap(ada, bo)
  for tab in [ada, bo] {
    expect outcome(tab) == ["Not checked", "Resolved by Ada and Bo"]
    expect tab.texts(css(".message .prose"))[1..].sorted()
      == ["Compare the derivatives.", "Take logarithms."]
  }
}

test "the untouched sample's file adds nothing, and its resolved thread stays closed" {
  tab = at_13e("Ada")
  merge_file(tab, circle_file.write(sample_reading))
  expect tab.is_visible("You already have everything in theirs.json.")
  select(tab, "10a")
  expect outcome(tab) == ["Settled", "Resolved by Emmy"] and toned(tab, "doubted") == "12c 13e 23b"
}
