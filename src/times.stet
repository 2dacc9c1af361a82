// Times of day and lengths of time, as the committee writes them and the announcer reads them.

const minute = 60
const hour = 60 * minute

// The midnight at the end of the wedding day. Later times go on counting, so 25:30 is half past
// one.
pub const midnight = 24 * hour
pub const last_time = 48 * hour

// The seconds since the wedding day began.
pub type Time = Int where 0 <= it <= last_time
pub type Seconds = Int where 0 <= it <= last_time

// The time that someone reads in HH:MM, or none if the text isn't in that form.
pub spec fn on_clock(text: [u8]) -> Int? {
  if text.size != 5 or text[2] != ':' { return none }
  (try two_digits(text[0], text[1])) * hour + (try two_digits(text[3], text[4])) * minute
}

spec fn two_digits(tens: u8, ones: u8) -> Int? {
  if '0' <= tens <= '9' and '0' <= ones <= '9' { 10 * (tens - '0') + (ones - '0') } else { none }
}

// Reads HH:MM. The hour needs both digits, so that 2:30 in the afternoon isn't read as 02:30.
pub fn parse_time(text: Str) -> Time? {
  claim if result is some(time) { on_clock(text) == time and time % minute == 0 }

  (hour_digits, some(minute_digits)) = text.cut(':') else return none
  if hour_digits.size != 2 or minute_digits.size != 2 { return none }
  hours = try hour_digits.parse_digits(10)
  minutes = try minute_digits.parse_digits(10)
  if minutes >= 60 { return none }
  Time.of(hours * hour + minutes * minute)
}

// Reads a number of seconds or minutes, such as 90s or 15m.
pub fn parse_length(text: Str) -> Seconds? {
  if text.strip_suffix("s") is some(digits) { return Seconds.of(try digits.parse_digits(10)) }
  digits = try text.strip_suffix("m")
  minutes = try digits.parse_digits(10)
  Seconds.of(try minutes.checked_mul(minute))
}

// Shows the minute that `time` falls in.
pub fn show(time: Time) -> Text {
  claim on_clock(result) == time - time % minute

  "{(time / hour).zero_pad(2)}:{(time / minute % 60).zero_pad(2)}"
}

// Shows the first whole minute that isn't before `time`.
pub fn show_rounded_up(time: Time) -> Text {
  claim on_clock(result) is some(shown) and shown % minute == 0 and shown - minute < time <= shown

  show(time.round_up(minute))
}
