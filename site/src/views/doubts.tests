import test_tabs { css, open_tab }
import ../helpers { select, toned, verdict }

with test_tabs

test "doubts are ranked by what they hold up, and a new one takes its place among them" {
  tab = open_tab("/")
  expect tab.texts(css(".doubt .reach p"))
    == ["Holds up 8 passages (3 claims)", "Holds up 4 passages (2 claims)", "Holds up 1 claim"]
  expect tab.texts(css(".doubt:first-child .claims .tag"))
    == ["Theorem (2a)", "Lemma 4 (11a)", "Corollary 5 (15a)"]
  expect tab.attribute(css(".doubt:first-child .bar div"), "style") == "width: 21%;"

  select(tab, "13c")
  tab.type("Raise an objection", "How many such primes are there?")
  tab.click("Object")
  tab.click("Close the passage")
  expect tab.texts(css(".doubt .summary .tag")) == ["12c", "13c", "13e", "23b"]
}

test "tracing shows one doubt's reach and no other's" {
  tab = open_tab("/")
  tab.click("Trace it (13e)")
  expect toned(tab, "doubted") == "13e" and toned(tab, "shaded") == "2a 13f 15a 16a"
  expect tab.texts(css(".dock p")) == ["Tracing 13e. Holds up 4 passages (2 claims)."]
  tab.click("Stop tracing")
  expect toned(tab, "doubted") == "12c 13e 23b"
}

test "asking what if a passage is wrong raises no objection" {
  tab = open_tab("/")
  select(tab, "14a")
  tab.click("What if it’s wrong? (14a)")
  expect toned(tab, "shaded") == "2a 14b 15a 16a"
  expect verdict(tab) == "Settled"
  tab.reload()
  expect toned(tab, "doubted") == "12c 13e 23b"
}

test "with every objection resolved, nothing is shaded" {
  tab = open_tab("/")
  for address in ["12c", "13e", "23b"] {
    tab.click("Go to {address}")
    tab.click("Resolve")
    tab.click("Close the passage")
  }

  expect tab.has_text(css(".notes"), "No objection is open.") and toned(tab, "shaded") == ""
}

test "a doubt's card leaves out the objections that have been resolved" {
  tab = open_tab("/")
  select(tab, "10a")
  tab.paste("Raise an objection", "Which sum?")
  tab.click("Object")
  tab.click("Close the passage")
  expect tab.texts(css(".doubt:first-child .message .prose")) == ["Which sum?"]
}
