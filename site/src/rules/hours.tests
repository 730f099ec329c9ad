test "sitting time stands still before the court opens, at lunch and after it rises" {
  expect usual_hours.sitting_left(at(8, 0)) == 330
  expect usual_hours.sitting_left(at(12, 59)) == 151
  expect usual_hours.sitting_left(each(at(13, 0), at(13, 30), at(14, 0))) == 150
  expect usual_hours.sitting_left(at(14, 1)) == 149
  expect usual_hours.sitting_left(each(at(16, 30), at(23, 59))) == 0
}

test "a morning's sitting loses nothing to a lunch that comes after it" {
  expect Hours { ..usual_hours, rises: at(12, 30) }.sitting_left(at(9, 0)) == 150
  expect Hours { ..usual_hours, rises: at(13, 30) }.sitting_left(at(9, 0)) == 180
}

test "a hearing breaks for lunch only if it isn't over by then" {
  expect usual_hours.end_of_hearing(at(12, 30), 30) == at(13, 0)
  expect usual_hours.end_of_hearing(at(12, 30), 35) == at(14, 5)
  expect usual_hours.end_of_hearing(at(13, 0), 10) == at(14, 10)
  expect usual_hours.end_of_hearing(at(9, 0), 10) == at(10, 10)
}
