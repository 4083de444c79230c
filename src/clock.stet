// Times as the café's wall clock shows them, with no time zone.
import time

pub data ClockTime { date: time.Date?, hour: time.Hour, minute: time.MinuteOrSecond }

pub ClockTime is Shown {
  fn text(self) -> Text {
    of_day = "{@hour.zero_pad(2)}:{@minute.zero_pad(2)}"
    if @date is some(date) { "{date} {of_day}" } else { of_day }
  }
}

pub ClockTime is FromText {
  misfit = "must be a time, such as 07:30 or 2027-01-07 07:30"

  fn read(text: Str) -> ClockTime? { parse(text) }
}

pub fn parse(text: Str) -> ClockTime? {
  match text.words().list() {
    [of_day] => parse_time_of_day(none, of_day)
    [date, of_day] => parse_time_of_day(try time.Date.parse(date), of_day)
    else => none
  }
}

fn parse_time_of_day(date: time.Date?, text: Str) -> ClockTime? {
  (hour, some(minute)) = text.cut(':') else return none
  if hour.size > 2 or minute.size != 2 { return none }
  ClockTime {
    date,
    hour: try time.Hour.of(try hour.parse_digits(10)),
    minute: try time.MinuteOrSecond.of(try minute.parse_digits(10)),
  }
}

// A time with no date is taken to be on the same day as `other`.
pub fn ClockTime.on_day_of(self, other: ClockTime) -> ClockTime {
  ClockTime { ..self, date: @date else other.date }
}

// Counts from midnight, or from 1970 if there's a date.
pub spec fn ClockTime.minutes(self) -> Int {
  days = if @date is some(date) { time.epoch_day(date) } else { 0 }
  (days * 24 + @hour) * 60 + @minute
}

pub spec fn ClockTime.is_after(self, earlier: ClockTime) -> Bool {
  (@date is none) == (earlier.date is none) and @minutes() > earlier.minutes()
}

// How long after `earlier` this is. Returns none if only one of them has a date.
pub fn ClockTime.since(self, earlier: ClockTime) -> Duration? {
  claim (result is not none) == ((@date is none) == (earlier.date is none))
  claim if result is some(gap) {
    gap.micros() == 60_000_000 * (@minutes() - earlier.minutes())
  }

  days = match (earlier.date, @date) {
    (some(first), some(last)) => time.days_between(first, last)
    (none, none) => 0
    else => return none
  }

  24h * days + 1h * (@hour - earlier.hour) + 1m * (@minute - earlier.minute)
}

test "a time reads back as it's printed" (moment: ClockTime) { expect parse("{moment}") == moment }

test "a bad time is refused" {
  expect parse(each("", "7", "24:00", "7:60", "7:5", "007:30", "7:30:00", "2027-02-30 7:30"))
    is none
}

test "the time between two others can cross midnight" {
  evening = parse("2027-12-31 23:30") else panic("a valid time")
  expect parse("2028-01-01 7:15")?.since(evening) == 7h + 45m
  expect parse("23:00")?.on_day_of(evening).since(evening) == -30m
  expect parse("23:00")?.since(evening) is none
}
