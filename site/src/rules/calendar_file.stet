// Writes all-day reminders in the iCalendar format (RFC 5545), which calendar apps import.
import time { Date }

const max_line_bytes = 75

pub data Reminder { uid: Text, day: Date, title: Text, detail: Text, has_alarm: Bool }

pub fn write(reminders: [Reminder], today: Date) -> Text {
  var lines: List<Text> = ["BEGIN:VCALENDAR", "VERSION:2.0", "PRODID:-//Renewal Review//EN"]
  for reminder in reminders { lines += event(reminder, today) }
  lines.push("END:VCALENDAR")
  lines.map(line => "{folded(line)}\r\n").join("")
}

fn event(reminder: Reminder, today: Date) -> List<Text> {
  [
    "BEGIN:VEVENT",
    "UID:{reminder.uid}",
    "DTSTAMP:{digits(today)}T000000Z",
    "DTSTART;VALUE=DATE:{digits(reminder.day)}",
    "SUMMARY:{escaped(reminder.title)}",
    "DESCRIPTION:{escaped(reminder.detail)}",
  ]
    + alarm(reminder)
    + ["END:VEVENT"]
}

fn alarm(reminder: Reminder) -> List<Text> {
  if not reminder.has_alarm { return [] }

  [
    "BEGIN:VALARM",
    "ACTION:DISPLAY",
    "DESCRIPTION:{escaped(reminder.title)}",
    "TRIGGER:-PT15H",  // This is nine in the morning on the day before.
    "END:VALARM",
  ]
}

fn digits(day: Date) -> Text { "{day}".replace("-", "") }

fn escaped(text: Str) -> Text {
  text
    .replace(`\`, `\\`)
    .replace(";", `\;`)
    .replace(",", `\,`)
    .replace("\r", "")
    .replace("\n", `\n`)
}

// A long line goes on after a break and a space, which never splits a character.
fn folded(line: Str) -> Text {
  var start = line.first_bytes(max_line_bytes).size
  var pieces: List<Text> = [line[..start]]
  while start < line.size {
    piece = line[start..].first_bytes(max_line_bytes - 1)
    pieces.push(piece)
    start += piece.size
  }

  pieces.join("\r\n ")
}

expect escaped("a,b;c\\d\r\nEND:VEVENT") == `a\,b\;c\\d\nEND:VEVENT`

test "a folded line fits, and unfolds to what it was" (text: Text, padding: u8) {
  line = escaped(text) + "é".repeat(padding)
  expect folded(line).split_text("\r\n").all(piece => piece.size <= 75)
  expect folded(line).replace("\r\n ", "") == line
}
