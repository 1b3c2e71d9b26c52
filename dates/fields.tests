import time

fn at_midnight(year: Str, month: Str, day: Str) -> Int {
  Fields { year, month, day, clock: "00:00", zone: "Z" }.read()
}

fn on_first_day(clock: Str, zone: Str = "Z") -> Int {
  Fields { year: "1970", month: "01", day: "01", clock, zone }.read()
}

expect at_midnight("1970", "Jan", "1") == 0
expect at_midnight("2000", "02", "29") == 951_782_400
expect at_midnight("0000", "01", "01") == -62_167_219_200
expect at_midnight("9999", "December", "31") == 253_402_214_400

expect on_first_day("23:59:59") == 86_399
expect on_first_day("00:00:01.999999999999999999999") == 1
expect on_first_day("01:00", "+0100") == 0
expect on_first_day("00:00", "+0100") == -3600
expect on_first_day("00:00", "") fails :missing_zone

test "a month is known by its name, and by its first three letters" {
  for index, name in time.month_names {
    expect named_month(name) == index + 1 and named_month(name[..3]) == index + 1
  }
}

test "a day that isn't in the calendar is refused" {
  expect at_midnight(each("1900", "2027"), "Feb", "29") fails :no_such_date
  expect at_midnight("2027", "Apr", each("31", "0", "00")) fails :no_such_date
  expect at_midnight("2027", each("00", "13"), "1") fails :no_such_date
}

test "a day that's misspelled is in no known form" {
  expect at_midnight("2027", "Apr", each("", "001", "1st")) fails :unknown_form
  expect at_midnight("2027", each("1", "Janu"), "1") fails :unknown_form
  expect at_midnight(each("27", "02027", "-027", "2O27"), "Jan", "1") fails :unknown_form
}

test "a time that no clock shows is refused" {
  expect on_first_day(each("24:00", "12:60", "23:59:60")) fails :no_such_date
}

test "a time that's misspelled is in no known form, whatever its zone" {
  clock = each("1:00", "12.00", "12:00:", "12:00:00.", "12:00:00,", "12:00:00.5x", "")
  expect on_first_day(clock, each("Z", "", "EST", "XYZ")) fails :unknown_form
}
