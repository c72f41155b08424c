// Helpers that the page's tests share. Their clock starts on March 1, 2027.
import test_tabs { BrowserTab, css, open_tab, wait }

pub const trial_box = "It's a free trial until then"

pub fn open_example() -> BrowserTab {
  tab = open_tab("/")
  tab.click("Try an example household")
  tab
}

pub fn begin(tab: BrowserTab, name: Str, price: Str, charge: Str) {
  tab.click("Add a subscription")
  tab.type("Name", name)
  tab.type("Price before discounts", price)
  tab.type("Next charge, or a past one", charge)
}

// Fills in the editor's last row of later prices, once it has been added.
pub fn add_later_price(tab: BrowserTab, price: Str, from: Str) {
  tab.click("Add a later price")
  row = ".later-price:nth-child({tab.count(css(".later-price"))} of .later-price)"
  tab.type(css("{row} input[inputmode]"), price)
  tab.type(css("{row} input[type=date]"), from)
}

pub fn add_discount(tab: BrowserTab, amount: Str, needs: Str) {
  tab.click("Add a discount")
  row = ".discount:nth-child({tab.count(css(".discount"))} of .discount)"
  tab.type(css("{row} input[inputmode]"), amount)
  tab.type(css("{row} select"), needs)
}

// TV is $40 monthly from March 10, with a cheaper plan at $25. It has yet to be saved.
pub fn begin_tv(tab: BrowserTab) -> BrowserTab {
  begin(tab, "TV", "40", "2027-03-10")
  tab.type("Cheaper plan's price", "25")
  tab
}

// Net is $30 monthly from March 15, with 14 days' notice, and $55 from August 20.
pub fn open_net() -> BrowserTab {
  tab = open_tab("/")
  begin(tab, "Net", "30", "2027-03-15")
  tab.type("Notice needed", "14")
  add_later_price(tab, "55", "2027-08-20")
  tab.click("Save")
  tab
}

// TV is $10 from March 10. Fiber is $50 from March 15, with $8 off with TV, ending on July 15.
pub fn open_tv_and_fiber() -> BrowserTab {
  tab = open_tab("/")
  begin(tab, "TV", "10", "2027-03-10")
  tab.click("Save")
  begin(tab, "Fiber", "50", "2027-03-15")
  add_discount(tab, "8", "TV")
  tab.type("Ends on, if ever", "2027-07-15")
  tab.click("Save")
  tab
}

// Gym is $40 on the last day from March 31, with a month's notice, and $45 from April 30. Its $150
// exit fee lapses on July 1.
pub fn open_gym() -> BrowserTab {
  tab = open_tab("/")
  begin(tab, "Gym", "40", "2027-03-31")
  tab.type("Notice needed", "1")
  tab.type("Unit of notice", "months")
  add_later_price(tab, "45", "2027-04-30")
  tab.type("Exit fee", "150")
  tab.type("Free to leave from", "2027-07-01")
  tab.click("Save")
  tab
}

// Gym is $40 monthly after a trial that ends on March 8. It has 30 days' notice, a day's during the
// trial, and a $100 exit fee that never lapses.
pub fn open_gym_on_trial() -> BrowserTab {
  tab = open_tab("/")
  begin(tab, "Gym", "40", "2027-03-08")
  tab.click(trial_box)
  tab.type("Notice during the trial", "1")
  tab.type("Notice needed", "30")
  tab.type("Exit fee", "100")
  tab.click("Save")
  tab
}

// Saves TV, and ticks off its downgrade. It's then March 15, and TV's editor is open.
pub fn edit_once_downgraded(first: BrowserTab) -> BrowserTab {
  first.click("Save")
  choose(first, "Downgrade")
  tick(first, "TV")
  tab = return_after(first, 14)
  review(tab, "TV")
  tab.click("Edit")
  tab
}

pub fn with_next_charge_entered(first: BrowserTab) -> BrowserTab {
  tab = edit_once_downgraded(first)
  tab.type("Next charge, or a past one", "2027-04-10")
  tab
}

// Phone is $45 from March 20, with 30 days' notice and a $30 plan. Its change starts on April 20.
pub fn with_phone_ticked(option: Str) -> BrowserTab {
  tab = open_tab("/")
  begin(tab, "Phone", "45", "2027-03-20")
  tab.type("Notice needed", "30")
  tab.type("Cheaper plan's price", "30")
  tab.click("Save")
  choose(tab, option)
  tick(tab, "Phone")
  tab
}

pub fn defer(tab: BrowserTab, option: Str, day: Str) {
  choose(tab, option)
  tab.type("Takes effect", day)
}

pub fn try_edit(tab: BrowserTab, field: Str, text: Str) {
  tab.click("Edit")
  tab.type(field, text)
  tab.click("Save")
}

pub fn tick(tab: BrowserTab, what: Str) {
  show(tab, "To do")
  tab.click("Done: {what}")
  show(tab, "Review")
}

pub fn start_new_review(tab: BrowserTab) {
  tab.click("Settings")
  tab.click("Start a new review")
  tab.click("Start it")
}

pub fn backup_of(tab: BrowserTab) -> Text {
  tab.click("Settings")
  tab.click("Download a backup")
  last_download(tab)
}

// Downloads the calendar, and returns its lines that begin with this, unfolded.
pub fn calendar_lines(tab: BrowserTab, prefix: Str) -> List<Text> {
  show(tab, "To do")
  tab.click("Add to calendar")
  show(tab, "Review")
  lines = last_download(tab).replace("\r\n ", "").split_text("\r\n").list()
  lines.filter(line => line.starts_with(prefix)).map(line => "{line}")
}

fn last_download(tab: BrowserTab) -> Text {
  file = tab.downloads().last() else panic("nothing was downloaded")
  file.text()
}

pub fn restore_from(tab: BrowserTab, contents: [u8]) {
  tab.click("Settings")
  tab.add_file("backup.json", "application/json", contents)
  tab.type(css("input[type=file]"), "backup.json")
}

// Returns what the summary says the year costs.
pub fn years_cost(tab: BrowserTab) -> Text { tab.texts(css(".totals"))[0].words().list()[2] }

// Returns all that an option on the card says below its label.
pub fn saving_of(tab: BrowserTab, option: Str) -> Text {
  at = tab.texts(css(".option strong")).find(option) else panic("there's no such option")
  tab.texts(css(".option"))[at][option.size..].trim()
}

pub fn review(tab: BrowserTab, name: Str) { tab.click(css(".queue strong", text: name)) }
pub fn choose(tab: BrowserTab, option: Str) { tab.click(css(".option strong", text: option)) }

pub fn decide(tab: BrowserTab, name: Str, option: Str) {
  review(tab, name)
  choose(tab, option)
}

pub fn open_name(tab: BrowserTab) -> Text { tab.texts(css(".subscription h2"))[0] }

pub fn show(tab: BrowserTab, screen: Str) { tab.click(css("[role=tab] span", text: screen)) }

pub fn return_after(tab: BrowserTab, days: Int) -> BrowserTab {
  tab.close()
  wait(24h * days)
  open_tab("/")
}
