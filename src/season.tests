import ./samples

fn includes(season: Str, date: Str) -> Bool {
  (Season.read(season) else panic("a season")).includes(Date.parse(date) else panic("a date"))
}

test "a season includes its first and last days, in any year" {
  expect includes("06-15/08-15", each("2027-06-15", "2027-07-01", "2027-08-15", "9999-08-15"))
  expect not includes("06-15/08-15", each("2027-06-14", "2027-08-16", "2028-01-01"))
}

test "a season can run over New Year" {
  expect includes("11-01/02-29", each("2027-11-01", "2027-12-31", "2028-01-01", "2028-02-29"))
  expect not includes("11-01/02-29", each("2027-10-31", "2027-03-01", "2028-03-01"))
}

test "a season can be one day" {
  expect includes("05-17/05-17", "2027-05-17")
  expect not includes("05-17/05-17", each("2027-05-16", "2027-05-18"))
}

test "a season that begins or ends on the leap day works in other years too" {
  expect includes("02-29/03-02", each("2027-03-01", "2028-02-29"))
  expect not includes("02-29/03-02", each("2027-02-28", "2028-02-28"))
  expect includes("12-01/02-29", "2027-02-28")
}

test "a season that ends on 02-28 includes the leap day, and no other season gains it" {
  winter = each("11-01/02-28", "01-01/02-28", "02-28/02-28")
  expect includes(winter, "2027-02-28") and includes(winter, "2028-02-28")
  expect includes(winter, "2028-02-29")
  expect not includes(winter, "2027-03-01") and not includes(winter, "2028-03-01")
  for other in ["11-01/02-27", "03-01/03-31", "02-27/02-27"] {
    expect not includes(other, "2028-02-29")
  }
}

// Reading 02-28 as 02-29 would shrink the first of these to one day.
test "a season that goes right round to 02-28 has every day" {
  season = each("02-29/02-28", "03-01/02-28")
  expect includes(season, each("2028-02-28", "2028-02-29", "2028-03-01", "2027-07-01"))
}

test "a season that's read from text has the days from its first to its last" (a: Date, b: Date) {
  (first, last) = ("{a}"[5..], "{b}"[5..])
  closes = if last == "02-28" and first != "02-29" { "02-29" } else { last }
  leap_year = samples.date("2028-01-01").through(samples.date("2028-12-31"))
  var is_open = false
  for lap in 0..2 {  // The first lap finds out whether it's open at New Year.
    for date in leap_year {
      if "{date}".ends_with(first) { is_open = true }
      if lap == 1 { expect includes("{first}/{last}", "{date}") == is_open }
      if "{date}".ends_with(closes) { is_open = false }
    }
  }
}

test "a season is two real days" {
  text = each("", "06-15", "06-15/", "6-15/8-15", "02-30/03-01", "06-15/13-01", "06-15/08-15/09-01")
  expect Season.read(text) is none
}

test "a season prints as it was written" (first: Date, last: Date) {
  text = "{"{first}"[5..]}/{"{last}"[5..]}"
  expect Season.read(text) is some(season) and "{season}" == text
}
