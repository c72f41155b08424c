import test_tabs { css }
import ../visits { choose, decide, open_example }

with test_tabs

test "a cancellation shows its stop day and how its saving adds up" {
  tab = open_example()
  decide(tab, "Kestrel Mobile", "Cancel")
  expect tab.texts(css(".outcome p"))
    == ["Service runs through Apr 19 and stops on Apr 20, 2027. The exit fee is $70.00."]
  expect tab.texts(css(".outcome dt")) == [
    "Charges avoided",
    "Exit fee",
    "Discount lost on Lantern TV",
    "True saving in the coming year",
  ]
  expect tab.texts(css(".outcome dd")) == ["$495.00", "-$70.00", "-$80.00", "$345.00"]
  expect tab.has_text(css(".outcome small"), "You still pay $45.00 that")
  expect tab.texts(css(".timeline .legend span"))
    == ["1 too late to avoid", "11 avoided", "1 exit fee"]
  expect tab.name_of(css(".track .mark-unavoidable")) == "Too late to avoid: $45.00 on Mar 20, 2027"

  // April 20 is 50 days into a year of 366.
  expect (tab.attribute(css(".track .mark-fee"), "style") else "").contains("13.66")
}

test "a pause and a downgrade show their own days, and keeping shows no saving" {
  tab = open_example()
  decide(tab, "Kestrel Mobile", "Pause")
  expect tab.texts(css(".outcome p"))
    == ["Service pauses on Apr 20, 2027, and billing resumes on Jul 20, 2027."]
  expect tab.texts(css(".timeline .legend span"))
    == ["1 too late to avoid", "8 charged", "3 avoided"]
  choose(tab, "Downgrade")
  expect tab.texts(css(".outcome p")) == ["The $39.00 plan starts on Apr 20, 2027."]
  expect tab.texts(css(".outcome dd")) == ["$66.00", "-$80.00", "-$14.00"]
  expect tab.count(css(".track .mark-reduced")) == 11
  choose(tab, "Keep")
  expect tab.count(css(".outcome")) == 0
}
