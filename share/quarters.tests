fn at(text: Str) -> Quarter {
  Quarter.at(time.parse(text) else panic("that's a valid time"))
}

test "a quarter changes at midnight UTC" {
  expect at("2027-03-31T23:59:59.999Z").title() == "Jan–Mar 2027"
  expect at("2027-04-01T00:00:00Z").title() == "Apr–Jun 2027"
  expect at("2027-09-30T12:00:00Z").title() == "Jul–Sep 2027"
  expect at("2027-12-31T23:59:59Z").title() == "Oct–Dec 2027"
  expect at("2027-12-31T23:59:59Z") < at("2028-01-01T00:00:00Z")
}

test "a quarter ends on the last day of its third month" {
  expect "{at("2027-02-01T00:00:00Z").last_day()}" == "2027-03-31"
  expect "{at("2027-04-01T00:00:00Z").last_day()}" == "2027-06-30"
}
