// Takes a letter for each minute's zone, and returns `B` or `E` for each minute with a change.
fn changes_for(minutes: Str) -> Text {
  var alarm = Alarm(), marks = ""
  for letter in minutes.bytes {
    zone = Zone.all.first_where(zone => zone.name[0] == letter) else panic("no such zone")
    was_raised = alarm.is_raised
    alarm.update(zone)
    marks.add(if alarm.is_raised == was_raised { "." } else if was_raised { "E" } else { "B" })
  }

  marks
}

expect changes_for("cnbnbnbmbnb") == "..B........"
expect changes_for("bccccccccccb") == "B.........EB"
expect changes_for("nmcccccccccccc") == ".............."

test "a near or missing minute starts the wait for an end again" {
  expect changes_for("bccccccccc{each("n", "m", "b")}cccccccccc") == "B{".".repeat(19)}E"
}
