test "a date is written as it was read, after its weekday" {
  written =
    each("Mon 0001-01-01", "Wed 1969-12-31", "Sat 2027-09-04", "Tue 2028-02-29", "Fri 9999-12-31")
  expect parse(written[4..]).map(day => write(day)) == written
}

test "a date that doesn't exist, or is written another way, isn't read" {
  expect parse(each("2027-02-29", "2100-02-29", "2027-13-01", "2027-9-4", "04/09/2027", "")) is none
}

test "weekdays agree with the library's" (day: Day) {
  expect Int(weekday_of(day)) + 1 == Date.from_day_number(day).weekday()
}
