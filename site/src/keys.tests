import test_tabs { BrowserTab, css, open_tab }
import ./visits { begin, begin_tv, choose, defer, open_name, review, tick }

with test_tabs

// Reading a layout moves a test to Chromium, where a list picks by the letters that are typed.
fn open_tv_and_net() -> BrowserTab {
  tab = begin_tv(open_tab("/"))
  tab.click("Save")
  begin(tab, "Net", "50", "2027-03-20")
  tab.click("Save")
  review(tab, "TV")
  expect not tab.overflows_horizontally(css("html"))
  tab
}

fn with_day_picked() -> BrowserTab {
  tab = open_tv_and_net()
  defer(tab, "Cancel", "Apr 10, 2027")
  tab.focus("Takes effect")
  tab
}

fn expect_day_kept(tab: BrowserTab) {
  expect tab.value("Takes effect") == "2027-04-10" and tab.texts(css(".saving")) == ["$440.00"]
}

test "N in the list of days opens the next subscription, and picks no day" {
  set_time_limit(120s)
  tab = with_day_picked()
  tab.press("n")
  expect open_name(tab) == "Net"
  review(tab, "TV")
  expect_day_kept(tab)
}

test "A in the list of days opens an empty form, and picks no day" {
  set_time_limit(120s)
  tab = with_day_picked()
  tab.press("a")
  expect tab.is_focused("Name") and tab.value("Name") == ""
  tab.click("Close")
  expect_day_kept(tab)
}

test "the arrow keys still pick a day, and Undo in the list goes back one step" {
  set_time_limit(120s)
  tab = with_day_picked()
  tab.press("down")
  expect tab.value("Takes effect") == "2027-05-10" and tab.texts(css(".saving")) == ["$400.00"]
  tab.press("ctrl+z")
  expect_day_kept(tab)
}

// Returns what's shown and saved once a key is pressed there, and then puts the page back.
fn after_pressing(tab: BrowserTab, selector: Str, keys: Str) -> (Text, Text?) {
  saved = tab.stored(:local, "household") else panic("nothing is saved")
  tab.focus(css(selector))
  tab.press(keys)
  outcome = (tab.texts(css(".page"))[0], tab.stored(:local, "household"))
  tab.store(:local, "household", saved)
  tab.reload()
  review(tab, "TV")
  outcome
}

test "each shortcut's letter does the same in every list on the card as it does beside them" {
  set_time_limit(240s)
  tab = open_tv_and_net()
  choose(tab, "Pause")

  // Behind a pause, P and D have no job to do.
  if each(false, true) {
    tick(tab, "TV")
    choose(tab, "Cancel")
  }

  lists = tab.count(css(".subscription select"))
  expect lists > 0
  letters = Shortcut.all.map(it => "{it.keys}").filter(keys => keys.size == 1)
  for keys in letters + ["shift+n"] {
    usual = after_pressing(tab, ".subscription .onward", keys)
    for place in 1..=lists {
      expect after_pressing(tab, ".subscription label:nth-of-type({place}) select", keys) == usual
    }
  }
}
