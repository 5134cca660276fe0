test "three quarters of a window have to be good" {
  good: Sample<Int> = :good(7)
  bad: Sample<Int> = :rejected(:stuck)
  expect good_readings([bad, good, bad, good, good], 4) == [7, 7, 7]
  expect good_readings([good, good, bad, bad, good], 4) is none
  expect good_readings([good, good], 4) is none
}
