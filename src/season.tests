fn includes(season: Str, date: Str) -> Bool {
  (Season.read(season) else panic("a season")).includes(Date.parse(date) else panic("a date"))
}

test "a season includes its first and last days, in any year" {
  expect includes("06-15/08-15", each("2027-06-15", "2027-07-01", "2027-08-15", "9999-08-15"))
  expect not includes("06-15/08-15", each("2027-06-14", "2027-08-16", "2028-01-01"))
}

test "a season can run over New Year" {
  expect includes("11-01/02-29", each("2027-11-01", "2027-12-31", "2028-01-01", "2028-02-29"))
  expect not includes("11-01/02-29", each("2027-10-31", "2027-03-01", "2028-03-01"))
}

test "a season can be one day" {
  expect includes("05-17/05-17", "2027-05-17")
  expect not includes("05-17/05-17", each("2027-05-16", "2027-05-18"))
}

test "a season is two real days" {
  text = each("", "06-15", "06-15/", "6-15/8-15", "02-30/03-01", "06-15/13-01", "06-15/08-15/09-01")
  expect Season.read(text) is none
}

test "a season prints as it was written" (first: Date, last: Date) {
  text = "{"{first}"[5..]}/{"{last}"[5..]}"
  expect Season.read(text) is some(season) and "{season}" == text
}
