test parse_time {
  "00:00"  => 0
  "13:05"  => 47_100
  "25:30"  => 91_800
  "48:00"  => 172_800
  "48:01"  => none
  "2:30"   => none
  "13:5"   => none
  "13:60"  => none
  "13.30"  => none
  "-1:30"  => none
  "1:30pm" => none
  ""       => none
}

test parse_length {
  "0s"                   => 0
  "90s"                  => 90
  "15m"                  => 900
  "15"                   => none
  "m"                    => none
  "-1m"                  => none
  "1.5m"                 => none
  "2881m"                => none
  "9223372036854775807m" => none
}

test "a time is shown as the minute before it, or the minute after" (time: Time) {
  expect parse_time(show(time)) is some(before) and before <= time < before + 60
  expect parse_time(show_rounded_up(time)) is some(after) and after - 60 < time <= after
}
