import test_tabs { BrowserTab, css, open_blank_tab, open_tab }
import ../visits {
  add_later_price, backup_of, begin, choose, decide, defer, open_example, open_name,
  open_tv_and_fiber, restore_from, return_after, review, show, start_new_review, tick, years_cost,
}

with test_tabs

test "a backup brings the review to another browser" {
  tab = open_example()
  decide(tab, "Supper Box", "Cancel")
  tab.click("Settings")
  tab.type("Currency", "GBP")
  tab.click("Download a backup")
  phone = open_tab("/", browser: "phone")
  restore_from(phone, tab.downloads()[0].body)
  expect phone.texts(css(".saving")) == ["£1,027.00"]
}

test "a backup from the first release can still be restored" {
  backup = `{"entries":[{"subscription":{"id":0,"name":"Gym","price":4900,`
    + `"schedule":{"first":"2027-01-31","period":"monthly","usual_day":31},`
    + `"notice":{"length":14,"unit":"days"},"has_trial":false,`
    + `"exit_fee":{"amount":18000,"term_ends":"2027-06-30","is_per_renewal":false},`
    + `"discounts":[],"cheaper":null,"how_to_cancel":""},`
    + `"decision":{"choice":"cancel","decided_on":"2027-02-20","notice_given":"2027-02-21"}}],`
    + `"next_id":1,"currency":"usd","is_example":false}`
  tab = open_tab("/")
  restore_from(tab, backup.bytes)
  expect tab.texts(css(".saving")) == ["$408.00"]  // 12 × 49 - 180
}

// TV's pause is ticked off, and Gym is canceled at the end of its trial, which is today.
const second_release = `{"entries":[{"subscription":{"id":0,"name":"TV","price":1000,`
  + `"schedule":{"first":"2027-03-10","period":"monthly","usual_day":10},"off_since":"2027-01-10"},`
  + `"decision":{"choice":{"pause":3},"decided_on":"2027-02-20","notice_given":"2027-02-20"}},`
  + `{"subscription":{"id":1,"name":"Gym","price":4000,"has_trial":true,`
  + `"schedule":{"first":"2027-03-01","period":"monthly","usual_day":1},`
  + `"exit_fee":{"amount":10000,"is_per_renewal":false}},`
  + `"decision":{"choice":"cancel","decided_on":"2027-02-20","notice_given":"2027-02-20"}}],`
  + `"next_id":2,"currency":"usd","is_example":false}`

test "a household from the second release opens with the same figures" {
  tab = open_blank_tab()
  tab.store(:local, "household", second_release)
  tab.visit("/")
  expect tab.has_text(css(".totals"), "You'll pay $90.00 instead of $600.00")
}

test "a backup keeps a cancellation behind a pause, and is refused if there's no such pause" {
  tab = open_tab("/")
  restore_from(tab, second_release.bytes)
  decide(tab, "TV", "Cancel")
  backup = backup_of(tab)
  phone = open_tab("/", browser: "phone")
  restore_from(phone, backup.bytes)
  expect phone.texts(css(".saving")) == ["$600.00"]
  restore_from(phone, backup.replace(`{"pause":3}`, `"keep"`).bytes)
  expect phone.has_text(css(".toast"), "isn't a backup")
}

// TV is paused until June 10 and canceled then, Net loses its discount, and Cloud is downgraded.
const third_release = `{"entries":[{"subscription":{"id":0,"name":"TV","price":1000,`
  + `"schedule":{"first":"2027-03-10","period":"monthly","usual_day":10}},`
  + `"decision":{"choice":{"pause":3},"decided_on":"2027-02-20","notice_given":"2027-02-20"},`
  + `"cancellation":{"choice":"cancel","decided_on":"2027-02-21","not_before":null}},`
  + `{"subscription":{"id":1,"name":"Net","price":5000,"discounts":[{"amount":800,"needs":0}],`
  + `"schedule":{"first":"2027-03-15","period":"monthly","usual_day":15}}},`
  + `{"subscription":{"id":2,"name":"Cloud","price":900,`
  + `"cheaper":{"price":400,"keeps_bundles":true},`
  + `"schedule":{"first":"2027-01-05","period":"monthly","usual_day":5}},`
  + `"decision":{"choice":"downgrade","decided_on":"2027-01-20","notice_given":"2027-01-20"}}],`
  + `"next_id":3,"currency":"usd","is_example":false}`

test "a household from before later prices opens with the same figures, saved or backed up" {
  tab = open_blank_tab()
  is_backup = each(false, true)
  if not is_backup { tab.store(:local, "household", third_release) }
  tab.visit("/")
  if is_backup { restore_from(tab, third_release.bytes) }
  expect tab.has_text(css(".totals"), "You'll pay $648.00 instead of $732.00")
  show(tab, "To do")
  expect tab.texts(css(".errand .amount")) == ["Saves $60.00", "Saves $6.00", "Saves $18.00"]
}

test "a backup keeps later prices, a discount's end and a picked day, and checks their years" {
  tab = open_tv_and_fiber()
  tab.click("Edit")
  add_later_price(tab, "60", "2028-01-01")
  tab.click("Save")
  review(tab, "TV")
  defer(tab, "Cancel", "Jul 10, 2027")
  backup = backup_of(tab)
  phone = open_tab("/", browser: "phone")
  restore_from(phone, backup.bytes)
  expect phone.has_text(css(".totals"), "You'll pay $628.00 instead of $708.00")
  restore_from(
    phone,
    backup.replace(each("2028-01-01", "2027-07-15", "2027-07-10"), "9999-01-01").bytes,
  )
  expect phone.has_text(css(".toast"), "isn't a backup")
}

test "a file that isn't a backup changes nothing" {
  tab = open_example()
  restore_from(tab, each("hello", `{"name":"something else"}`, `{"entries":[{}]}`).bytes)
  expect tab.has_text(css(".toast"), "isn't a backup")
  expect tab.count(css(".queue li")) == 7
}

test "a new review drops what has stopped, and asks again about what was kept" {
  first = open_example()
  decide(first, "Supper Box", "Cancel")
  decide(first, "Lantern TV", "Keep")
  decide(first, "Attic Cloud", "Downgrade")
  tick(first, "Supper Box")
  tab = return_after(first, 5)
  start_new_review(tab)
  expect tab.is_visible("1 of 6 reviewed") and open_name(tab) == "Lantern TV"
  expect tab.texts(css(".saving")) == ["$84.00"]
}

test "the example can be cleared, and that can be undone" {
  tab = open_example()
  tab.click("Clear it and start your own")
  tab.click("Remove them all")
  expect tab.is_visible("Try an example household")
  tab.click("Undo")
  expect tab.count(css(".queue li")) == 7
}

test "clearing the example warns that the household's own subscriptions go too" {
  tab = open_example()
  begin(tab, "Our own", "10", "2027-03-05")
  tab.click("Save")
  tab.click("Clear it and start your own")
  expect tab.has_text(css("dialog"), "That includes any that you've added or edited yourself.")
}

test "a saved list that can't be read is reported, and isn't erased" {
  tab = open_blank_tab()
  tab.store(:local, "household", "damaged")
  tab.visit("/")
  expect tab.has_text(css(".alert"), "couldn't be read")
  tab.click("Try an example household")
  expect tab.stored(:local, "household.unread") == "damaged"
}

test "removing everything asks first, and Undo brings back the decisions but keeps the currency" {
  tab = open_tab("/")
  begin(tab, "TV", "40", "2027-03-10")
  tab.click("Save")
  choose(tab, "Cancel")
  tab.click("Settings")
  tab.type("Currency", "EUR")
  tab.click("Remove everything")
  expect tab.is_visible("Remove every subscription?")
  tab.click("Remove them all")
  expect tab.is_visible("Try an example household")
  tab.click("Undo")
  expect tab.texts(css(".queue strong, .queue .badge")) == ["TV", "To cancel"]
  expect tab.has_text(css(".totals"), "You'll pay €0.00 instead of €480.00")
}

test "a refused edit leaves a saved list that can't be read as it is" {
  tab = open_blank_tab()
  tab.store(:local, "household", "damaged")
  tab.visit("/")
  begin(tab, "TV", "", "2027-03-10")
  tab.click("Save")
  expect tab.is_visible("Enter its price.") and tab.stored(:local, "household") == "damaged"
}

// TV's cancellation has outlasted a pause that was to end on June 10, and Net's is for July 15.
const with_both_days = `{"entries":[{"subscription":{"id":0,"name":"TV","price":1000,`
  + `"schedule":{"first":"2027-03-10","period":"monthly","usual_day":10}},`
  + `"decision":{"choice":"cancel","decided_on":"2027-02-21","not_before":"2027-06-10"}},`
  + `{"subscription":{"id":1,"name":"Net","price":5000,`
  + `"schedule":{"first":"2027-03-15","period":"monthly","usual_day":15}},`
  + `"decision":{"choice":"cancel","decided_on":"2027-02-21","planned_for":"2027-07-15"}}],`
  + `"next_id":2,"currency":"usd","is_example":false}`

test "a pause's end and a picked day are read and written under the names that backups have" {
  tab = open_tab("/")
  restore_from(tab, with_both_days.bytes)
  expect years_cost(tab) == "$230.00"  // 3 × 10 + 4 × 50
  for text in [backup_of(tab), tab.stored(:local, "household") else panic("nothing is saved")] {
    expect text.contains(`"not_before":"2027-06-10"`)
    expect text.contains(`"planned_for":"2027-07-15"`)
  }
}
