// What a user means by the dates, days and prices that they type. The readers are proved to agree
// with this, so it mustn't call them or share their tables.
import time { Date }
import ./money { Offset }

// The first and last date of 2027-07-02 or 2027-07-02..2027-07-10.
pub spec fn dates(text: [u8]) -> (Date, Date)? {
  if time.parsed_date(text) is some(only) { return (only, only) }
  if text.size != 22 or text[10..12] != ".." { return none }
  first = try time.parsed_date(text[..10])
  last = try time.parsed_date(text[12..])
  if first <= last { (first, last) } else { none }
}

pub spec fn dates_include(text: [u8], date: Date) -> Bool {
  dates(text) is some((first, last)) and first <= date and date <= last
}

// Monday is 1, as it is for Date.weekday.
pub spec fn weekday(word: [u8]) -> Int? {
  if word.equals_no_case_ascii("mon") { return 1 }
  if word.equals_no_case_ascii("tue") { return 2 }
  if word.equals_no_case_ascii("wed") { return 3 }
  if word.equals_no_case_ascii("thu") { return 4 }
  if word.equals_no_case_ascii("fri") { return 5 }
  if word.equals_no_case_ascii("sat") { return 6 }
  if word.equals_no_case_ascii("sun") { return 7 }
  none
}

// The first and last day of sat or sun-thu.
pub spec fn run(text: [u8]) -> (Int, Int)? {
  (start, end) = text.cut('-')
  (try weekday(start), try weekday(end else start))
}

// A run may pass Sunday.
pub spec fn run_includes(text: [u8], day: Int) -> Bool {
  (first, last) = run(text) else return false
  if first <= last { first <= day <= last } else { day >= first or day <= last }
}

pub spec fn are_days(text: [u8]) -> Bool {
  every part in text.parts(',') { run(part) is not none }
}

pub spec fn days_include(text: [u8], date: Date) -> Bool {
  any part in text.parts(',') { run_includes(part, date.weekday()) }
}

// A line's words, without its comment.
pub spec fn words(line: [u8]) -> List<List<u8>> { line.cut('#').0.word_list() }

pub spec fn is_room(line: [u8]) -> Bool { words(line).size > 0 and words(line)[0] == "room" }

pub spec fn is_rate(line: [u8]) -> Bool { words(line).size > 0 and not is_room(line) }

// A rate line begins with its dates. If no days follow them, it's for the whole week.
pub spec fn line_includes(line: [List<u8>], date: Date) -> Bool {
  line.size > 0
    and dates_include(line[0], date)
    and if line.size > 1 and are_days(line[1]) { days_include(line[1], date) }
}

// A contracted line ends with that word, or with that and its minimum stay.
pub spec fn says_contract(line: [List<u8>]) -> Bool {
  (line.size >= 1 and line[line.size - 1] == "contract")
    or (line.size >= 3 and line[line.size - 3] == "contract" and line[line.size - 2] == "min")
}

// Whether this is the line that gives a room its floor.
pub spec fn gives_floor(line: [List<u8>], name: [u8], cents: Int) -> Bool {
  line.size == 4 and line[0] == "room" and line[1] == name and hundredths(line[3]) == cents
}

// The hundredths in 120, 99.5 or 99.50.
pub spec fn hundredths(text: [u8]) -> Int? {
  (whole, fraction) = text.cut('.')
  places = fraction else return 100 * (try digits(whole))
  if places.size > 2 { return none }
  100 * (try digits(whole)) + (try digits(places)) * if places.size == 1 { 10 } else { 1 }
}

spec fn digits(text: [u8]) -> Int? {
  if text.size > 0 and every byte in text { '0' <= byte <= '9' } { parsed_int(text) } else { none }
}

// Whether this is the offset in +20 or -12.5%.
pub spec fn is_offset(text: [u8], offset: Offset) -> Bool {
  if text.size < 2 or (text[0] != '+' and text[0] != '-') { return false }
  sign = if text[0] == '-' { -1 } else { 1 }
  last = text.size - 1
  match offset {
    :amount(difference) => hundredths(text[1..]) == sign * difference.units
    :percent(percent) => text[last] == '%' and hundredths(text[1..last]) == sign * percent.units
  }
}

// Whether these are the room and the offset in "double -20".
pub spec fn is_link(text: [u8], base: [u8], offset: Offset) -> Bool {
  typed = text.word_list()
  typed.size == 2 and typed[0] == base and is_offset(typed[1], offset)
}
