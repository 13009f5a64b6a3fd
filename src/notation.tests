expect parse_date("1973-01-01") == 1096
expect parse_date(each("2027-02-29", "1972-12-31", "9999-01-01", "4 Jan", "")) is none

expect parse_time("6:30") == 390 and parse_time("24:00") == day
expect parse_time(each("24:01", "12:60", "12:5", "12", "-1:00", "99999999999999999999:00")) is none

expect parse_hours("22:00-06:00") == Hours { start: 22 * hour, length: 8 * hour }
expect parse_hours("20:00-00:00") == parse_hours("20:00-24:00")
expect parse_hours("00:00-24:00") == Hours { start: 0, length: day }
expect parse_hours(each("08:00-08:00", "24:00-04:00", "08:00", "08:00-")) is none

expect parse_weekdays("Fri-Mon,wed") == [:fri, :sat, :sun, :mon, :wed]
expect parse_weekdays("daily")?.size == 7
expect parse_weekdays(each("", "mon,", "mon-", "monday")) is none

expect parse_length("1h30m") == 90
expect parse_length(each("", "0m", "90s", "20", "-5m", "99999999999999999999h")) is none
expect parse_shift("+30m") == 30 and parse_shift("-24h") == -day
expect parse_shift(each("1h", "+", "+-1h", "++1h")) is none

expect parse_offset("UTC-3:30") == -210
expect parse_offset(each("UTC8", "UTC+25", "+8", "UTC+")) is none

expect parse_birthday("02-29") == Birthday { month: 2, day: 29 }
expect parse_birthday(each("02-30", "14-03", "")) is none

expect length_text(day + 5) == "1d 5m" and length_text(90) == "1h 30m"

expect [1, 2, 3, 4, 12, 21].map(number => ordinal_text(number)).join(" ")
  == "1st 2nd 3rd 4th 12th 21st"

test "every time, offset and change reads back as it's shown" {
  for minutes in 0..day {
    expect parse_time(time_text(Reading(minutes))) == minutes
    expect parse_offset(offset_text(minutes)) == minutes
    expect parse_offset(offset_text(-minutes)) == -minutes
    expect parse_shift(shift_text(-minutes - 1)) == -minutes - 1
  }
}
