import test_tabs { BrowserTab, css, open_tab }
import ../helpers { select, toned }

with test_tabs

fn object_to(tab: BrowserTab, address: Str, text: Str) {
  select(tab, address)
  tab.paste("Raise an objection", text)
  tab.click("Object")
}

test "a tab whose save comes late doesn't erase what another has saved meanwhile" {
  set_time_limit(2m)
  (first, second) = (open_tab("/"), open_tab("/"))
  first.set_storage_full(true)
  object_to(first, "8b", "Why at most one?")
  first.set_storage_full(false)
  object_to(second, "8a", "Why this sum?")
  first.click("I’ve checked this")

  second.reload()
  expect toned(second, "doubted") == "8a 8b 12c 13e 23b"
}

test "work that can't be read isn't saved over" {
  tab = open_tab("/")
  tab.store_file("readings/sample", "not JSON")
  tab.reload()
  object_to(tab, "8b", "Why at most one?")
  expect tab.stored_file("readings/sample")?.text() == "not JSON"
}
