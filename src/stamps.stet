// Reads the date and time that a phone puts at the start of a chat's line.
import time
import ./problems { Problem }
import ./shapes { date_shape, digits, has_shape }

// Whether the day or the month comes first.
pub type Order = dmy | mdy

// A stamp alone doesn't say which order it's in, so it has the date that each would give, if any.
pub data Stamp { dmy: time.Date?, mdy: time.Date?, since_midnight: Duration }

pub fn Stamp.date(self, order: Order) -> time.Date? {
  match order {
    :dmy => @dmy
    :mdy => @mdy
  }
}

type Half = am | pm

// A time as it was written, which may be an impossible one.
data WrittenTime { hour: Int, minute: Int, second: Int, half: Half? }

// Returns the stamp and what follows it, or none if the line doesn't begin with a stamp's shape.
// Only a whole stamp fails for its time, since a continuing line may begin with part of one.
pub fn cut(line: [u8]) -> (Stamp, [u8])? {
  var scanner = Scanner { rest: line }
  end = if scanner.eat("[") { "] " } else { " - " }
  (dmy, mdy) = try scanner.read_dates()
  if not (scanner.eat(", ") or scanner.eat(" ")) { return none }
  written = try scanner.read_time()
  if not scanner.eat(end) { return none }

  since_midnight = written.since_midnight() else fail Problem.no_such_time
  (Stamp { dmy, mdy, since_midnight }, scanner.rest)
}

fn WrittenTime.since_midnight(self) -> Duration? {
  is_hour = if @half is none { @hour <= 23 } else { 1 <= @hour <= 12 }
  if not is_hour or @minute > 59 or @second > 59 { return none }
  hour = match @half {
    none => @hour
    some(:am) => @hour % 12
    some(:pm) => @hour % 12 + 12
  }

  1h * hour + 1m * @minute + 1s * @second
}

// This reads bytes, because what follows a stamp needn't be UTF-8.
type Scanner { rest: [u8] }

// Returns the date with the day first, and with the month first.
fn Scanner.read_dates(edit self) -> (time.Date?, time.Date?)? {
  if has_shape(@rest, date_shape) {
    date = time.Date.parse(@rest[..date_shape.size])
    @rest = @rest[date_shape.size..]
    return (date, date)
  }

  first = try (@read_number(1) else @read_number(2))
  if not @eat_joint() { return none }
  second = try (@read_number(1) else @read_number(2))
  if not @eat_joint() { return none }
  year = try (@read_number(4) else @read_number(2).map(short => 2000 + short))
  (time.Date.of(year, second, first), time.Date.of(year, first, second))
}

fn Scanner.eat_joint(edit self) -> Bool { @eat("/") or @eat(".") or @eat("-") }

fn Scanner.read_time(edit self) -> WrittenTime? {
  hour = try (@read_number(1) else @read_number(2))
  if not @eat(":") { return none }
  minute = try @read_number(2)
  second = if @eat(":") { try @read_number(2) } else { 0 }
  WrittenTime { hour, minute, second, half: @read_half() }
}

// If there's no am or pm, the space is left for the end of the stamp.
fn Scanner.read_half(edit self) -> Half? {
  var ahead = Scanner { rest: @rest }
  _ = ahead.eat(" ") or ahead.eat("\u{a0}") or ahead.eat("\u{202f}")
  half: Half = if ahead.eat("a") { :am } else if ahead.eat("p") { :pm } else { return none }
  if not (ahead.eat("m") or ahead.eat(".m")) { return none }
  _ = ahead.eat(".")
  @rest = ahead.rest
  half
}

// Reads the next run of digits, if it has exactly this many.
fn Scanner.read_number(edit self, size: Int) -> Int? {
  if @rest.skip(0, digits) != size { return none }
  number = @rest[..size].to_int()
  @rest = @rest[size..]
  number
}

// Steps over the text, in either case, if it comes next.
fn Scanner.eat(edit self, text: Str) -> Bool {
  if not @rest.first_items(text.size).equals_no_case_ascii(text) { return false }
  @rest = @rest[text.size..]
  true
}
