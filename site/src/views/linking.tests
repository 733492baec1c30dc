import test_tabs { css, open_tab }
import ../helpers { rename, select, toned, word }

with test_tabs

test "a passage lists what it uses, and what uses it" {
  tab = open_tab("/")
  select(tab, "13d")
  expect tab.texts(css(".uses .tag")) == ["5a", "11a", "13b", "13c"]
  expect tab.texts(css(".used-by .tag")) == ["13f"]
  expect tab.texts(css("mark.used .tag")) == ["5a", "11a", "13b", "13c"]
  tab.click("Go to 11a")
  expect tab.texts(css(".notes h2")) == ["Lemma 4"]
}

test "clicking links and unlinks, and the shade follows" {
  tab = open_tab("/")
  select(tab, "6b")
  tab.click("Link by clicking")
  select(tab, "12c")
  expect toned(tab, "shaded") == "2a 5a 6b 11a 12d 12e 13d 13f 15a 16a 22a"

  // Neither the passage itself nor an unmarked sentence can be linked.
  select(tab, "6b")
  tab.click(word(1, "argument"))
  select(tab, "12c")
  tab.click("Done")
  expect tab.texts(css(".uses .tag")) == ["3a", "6a"]
  expect toned(tab, "shaded") == "2a 11a 12d 12e 13d 13f 15a 16a 22a"

  select(tab, "12c")
  expect tab.texts(css(".notes header .tag")) == ["12c"]
}

test "a passage is found by its name or its address" {
  tab = open_tab("/")
  select(tab, "13e")
  for query in ["legendre", "3a"] {
    tab.type("Find a passage that it uses", query)
    tab.press("enter")
  }

  expect tab.texts(css(".uses .tag")) == ["3a", "4c"]
}

const field = "Find a passage that it uses"

test "a passage's name comes before a mention of it, and isn't passed over once it's used" {
  tab = open_tab("/")
  select(tab, "13e")
  tab.type(field, "lemma 2")
  expect tab.texts(css("[role=option] .tag")) == ["7a", "13c"]
  tab.press("enter")
  expect tab.texts(css(".uses .passage-row .tag")) == ["7a"]

  tab.type(field, "lemma 2")
  expect tab.texts(css(".adding .notice")) == ["Lemma 2 (7a) is already used."]
  tab.press("enter")
  expect tab.is_visible("Lemma 2 (7a) is already used.")
  expect tab.texts(css(".uses .passage-row .tag")) == ["7a"]

  // The mention can still be chosen on purpose.
  tab.type(field, "Lemma 2")
  tab.press("down")
  tab.press("enter")
  expect tab.texts(css(".uses .passage-row .tag")) == ["7a", "13c"]
}

test "Enter links nothing for an address that's used, selected or not there" {
  tab = open_tab("/")
  select(tab, "10a")
  for typed in ["3a", "3c", "10a"] {
    tab.type(field, typed)
    tab.press("enter")
    expect tab.texts(css(".uses .passage-row .tag")) == ["3a", "8a"]
  }

  expect tab.is_visible("10a is the selected passage.")
  tab.type(field, "3b")
  tab.press("enter")
  expect tab.texts(css(".uses .passage-row .tag")) == ["3a", "3b", "8a"]
}

test "Enter links nothing for a name that two passages have, if each is used or selected" {
  set_time_limit(2m)
  tab = open_tab("/")
  for address in ["3a", "8a"] { rename(tab, address, "Key") }
  for (address, notice, used) in [
    ("10a", "Key (3a) and Key (8a) are already used.", "3a 8a"),
    ("8a", "Key (8a) is the selected passage. Key (3a) is already used.", "3a 4c"),
  ] {
    select(tab, address)
    tab.type(field, "key")
    tab.press("enter")
    expect tab.is_visible(notice) and tab.texts(css(".uses .passage-row .tag")).join(" ") == used
  }
}

test "a link that closes a loop is kept, with a warning" {
  tab = open_tab("/")
  select(tab, "6a")
  tab.click("Link by clicking")
  select(tab, "5a")
  expect tab.is_visible("That link closes a loop: 6a now rests on itself.")
  expect toned(tab, "circular") == "5a 6a 6b 18a 19a 20a 21a"
}

test "without its discharge, an assumption follows the theorem and its corollary" {
  tab = open_tab("/")
  carriers = css(".opening:has(.supposing) .tag")
  select(tab, "13f")
  tab.click("Discharges 13a")
  expect tab.texts(carriers).join(" ") == "2a 12d 12e 13b 13d 13f 15a 16a 22a 23b"
  tab.click("Discharges 13a")
  expect tab.texts(carriers).join(" ") == "12d 12e 13b 13d 13f 22a 23b"
}

test "a passage shows each assumption that it carries, and a discharge ends just one" {
  tab = open_tab("/")
  notes = css(".opening:has([aria-label='Passage 13d']) .supposing")
  select(tab, "12e")
  tab.click("Discharges 12a")
  expect tab.texts(notes) == ["if 12a", "if 13a"]
  select(tab, "13d")
  tab.click("Discharges 13a")
  expect tab.texts(notes) == ["if 12a", "ends 13a"]
}
