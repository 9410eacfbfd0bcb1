// Sets of nights, each a range of dates narrowed to some days of the week.
import time
import ./meaning

// A night is named by the date on which it begins, as a count of days from 1970-01-01.
pub type Night = time.DayNumber

// Monday is 0.
pub type Weekday = Int where 0 <= it < 7

pub const weekday_names: [Str; 7] = ["mon", "tue", "wed", "thu", "fri", "sat", "sun"]

// 1970-01-01 was a Thursday.
pub fn weekday(night: Night) -> Weekday { (night + 3).floor_mod(7) }

// Returns the first night from `start` on that falls on `day`. It may be past the calendar's end.
fn next_on(day: Weekday, start: Night) -> Int {
  claim result >= start
  claim every night: Night {
    if night >= start and weekday(night) == day { result <= night and weekday(result) == day }
  }

  start + (day - weekday(start)).floor_mod(7)
}

// The night of the week from `start` that falls on the same day as `night`.
pub spec fn in_week_from(start: Night, night: Night) -> Night {
  claim weekday(result) == weekday(night)
  claim if start <= night { start <= result <= night and result < start + 7 }

  if start <= night { start + (night - start) % 7 } else { night }
}

pub fn date(night: Night) -> time.Date { time.Date.from_day_number(night) }

// Both ends are included.
pub data Span { first: Night, last: Night } where first <= last

pub fn Span.has(self, night: Night) -> Bool { @first <= night <= @last }

// From the first night of either span to the last.
pub fn Span.hull(self, other: Span) -> Span {
  Span { first: min(@first, other.first), last: max(@last, other.last) }
}

pub fn Span.gap(self, other: Span) -> Span? {
  claim every night: Night {
    (result is some(gap) and gap.has(night))
      == (@last < night < other.first or other.last < night < @first)
  }

  (first, last) = (min(@last, other.last) + 1, max(@first, other.first) - 1)
  if first <= last { Span { first, last } } else { none }
}

pub fn Span.nights_between(self, other: Span) -> Int {
  gap = @gap(other) else return 0
  gap.last - gap.first + 1
}

pub Span is Shown {
  fn text(self) -> Text {
    if @first == @last { "{date(@first)}" } else { "{date(@first)}..{date(@last)}" }
  }
}

pub Span is FromText {
  misfit = "must be a date such as 2027-07-02, or FIRST..LAST with the earlier date first"

  fn read(text: Str) -> Span? {
    claim (result is not none) == (meaning.dates(text) is not none)
    claim if result is some(span) {
      every night: Night { span.has(night) == meaning.dates_include(text, date(night)) }
    }

    (start, end) = text.cut_text("..")
    first = (try time.Date.parse(start)).day_number()
    last = (try time.Date.parse(end else start)).day_number()
    if first <= last { Span { first, last } } else { none }
  }
}

// Some days of the week.
pub data Days { chosen: [Bool; 7] }

pub const all_week = Days { chosen: [true; 7] }
pub const no_days = Days { chosen: [false; 7] }

pub fn Days.has(self, night: Night) -> Bool { @chosen[weekday(night)] }

fn Days.plus(self, other: Days) -> Days {
  var days = no_days
  for day in 0..7 { days.chosen[day] = @chosen[day] or other.chosen[day] }
  days
}

pub fn Days.without(self, other: Days) -> Days {
  var days = no_days
  for day in 0..7 { days.chosen[day] = @chosen[day] and not other.chosen[day] }
  days
}

// Three days or more in a row are written as a range, which may pass Sunday, as in sun-thu.
pub Days is Shown {
  fn text(self) -> Text {
    if self == all_week { return "mon-sun" }
    var runs = List<Text>()
    for first in 0..7 {
      if not @chosen[first] or @chosen[(first + 6) % 7] { continue }
      var length = 1
      while @chosen[(first + length) % 7] { length += 1 }
      last_name = weekday_names[(first + length - 1) % 7]
      runs.push(match length {
        1 => "{weekday_names[first]}"
        2 => "{weekday_names[first]},{last_name}"
        else => "{weekday_names[first]}-{last_name}"
      })
    }

    runs.join(",")
  }
}

pub Days is FromText {
  misfit = "must be days of the week, such as fri,sat or sun-thu"

  fn read(text: Str) -> Days? {
    claim (result is not none) == meaning.are_days(text)
    claim if result is some(found) {
      every night: Night { found.has(night) == meaning.days_include(text, date(night)) }
    }

    var days = no_days
    for done, run in text.split(',').list() {
      invariant every day in 0..7 {
        days.chosen[day]
          == any part in text.parts(',')[..done] { meaning.run_includes(part, day + 1) }
      }

      days = days.plus(try read_run(run))
    }

    days
  }
}

fn read_run(text: Str) -> Days? {
  claim (result is not none) == (meaning.run(text) is not none)
  claim if result is some(found) {
    every day in 0..7 { found.chosen[day] == meaning.run_includes(text, day + 1) }
  }

  (start, end) = text.cut('-')
  first = try read_weekday(start)
  last = try read_weekday(end else start)
  var days = no_days
  for day in 0..7 {
    days.chosen[day] = (day - first).floor_mod(7) <= (last - first).floor_mod(7)
  }

  days
}

fn read_weekday(word: Str) -> Weekday? {
  claim if result is some(day) {
    meaning.weekday(word) == day + 1
  } else {
    meaning.weekday(word) is none
  }

  weekday_names.find_where(name => name.equals_no_case_ascii(word))
}

pub data Nights { span: Span, days: Days }

pub fn Nights.has(self, night: Night) -> Bool { @span.has(night) and @days.has(night) }

// Every rule speaks of `has`, so this ties it to the calendar.
pub proof fn has_agrees_with_calendar(
  first: time.Date,
  last: time.Date,
  days: Days,
  on: time.Date,
) {
  require first <= last

  spec span = Span { first: first.day_number(), last: last.day_number() }
  claim Nights { span, days }.has(on.day_number())
    == (first <= on and on <= last and days.chosen[on.weekday() - 1])
  claim date(on.day_number()) == on
}

pub spec fn Nights.is_within(self, other: Nights) -> Bool {
  other.span.first <= @span.first and @span.last <= other.span.last and every day in 0..7 {
    if @days.chosen[day] { other.days.chosen[day] }
  }
}

// Returns the nights that are in both, or none if the two spans don't meet.
pub fn Nights.intersection(self, other: Nights) -> Nights? {
  claim if result is some(both) { both.is_within(self) }
  claim every night: Night {
    (result is some(both) and both.has(night)) == (@has(night) and other.has(night))
  }

  first = max(@span.first, other.span.first)
  last = min(@span.last, other.span.last)
  if first > last { return none }
  var days = no_days
  for day in 0..7 {
    days.chosen[day] = @days.chosen[day] and other.days.chosen[day]
  }

  Nights { span: Span { first, last }, days }
}

// Whether the dates of both, with the days of either or both, stand for just their nights.
pub spec fn Nights.is_neighbor_of(self, other: Nights) -> Bool {
  first = min(@span.first, other.span.first)
  last = max(@span.last, other.span.last)
  (every night in first..last + 1 { (@has(night) or other.has(night)) == @days.has(night) })
    or (every night in first..last + 1 {
      (@has(night) or other.has(night)) == other.days.has(night)
    })
    or (every night in first..last + 1 {
      (@has(night) or other.has(night)) == (@days.has(night) or other.days.has(night))
    })
}

// The neighbors that a user would think of: one season and the next, and two parts of a week.
pub proof fn usual_neighbors(one: Nights, other: Nights) {
  require one.span == other.span
    or (one.days == other.days and one.span.first <= other.span.first <= one.span.last + 1)
  claim one.is_neighbor_of(other) and other.is_neighbor_of(one)
}

// Returns the nights that are in either, if the two are neighbors.
pub fn Nights.union(self, other: Nights) -> Nights? {
  claim (result is not none) == @is_neighbor_of(other)
  claim if result is some(both) {
    every night: Night { both.has(night) == (@has(night) or other.has(night)) }
  }

  span = @span.hull(other.span)
  for days in [@days, other.days, @days.plus(other.days)] {
    both = Nights { span, days }
    if both.is_union_of(self, other) { return both }
  }

  none
}

// Every week is like the last until a span begins or ends, so only the week after that is compared.
fn Nights.is_union_of(self, one: Nights, other: Nights) -> Bool {
  proved require @span.first == min(one.span.first, other.span.first)
  proved require @span.last == max(one.span.last, other.span.last)
  claim result == every night in @span.first..@span.last + 1 { @is_union_on(night, one, other) }

  if not @is_union_for_a_week(one.span.first, one, other)
      or not @is_union_for_a_week(one.span.last + 1, one, other)
      or not @is_union_for_a_week(other.span.first, one, other)
      or not @is_union_for_a_week(other.span.last + 1, one, other) {
    return false
  }

  prove every night in @span.first..@span.last + 1 { @is_union_on(night, one, other) } by {
    spec start = other.span.last_edge(one.span.last_edge(@span.first, night), night)
    prove @is_union_on(in_week_from(start, night), one, other)
  }

  true
}

spec fn Nights.is_union_on(self, night: Night, one: Nights, other: Nights) -> Bool {
  @has(night) == (one.has(night) or other.has(night))
}

fn Nights.is_union_for_a_week(self, start: Int, one: Nights, other: Nights) -> Bool {
  proved require @span.first <= start <= @span.last + 1
  claim result == every night: Night {
    if start <= night < start + 7 and night <= @span.last { @is_union_on(night, one, other) }
  }

  every night in start..min(start + 7, @span.last + 1) {
    @has(night) == (one.has(night) or other.has(night))
  }
}

// The later of `start` and the span's last edge up to `night`.
spec fn Span.last_edge(self, start: Night, night: Night) -> Night {
  if @last < night {
    max(start, @last + 1)
  } else if @first <= night {
    max(start, @first)
  } else {
    start
  }
}

pub fn Nights.overlaps(self, other: Nights) -> Bool {
  claim result == any night: Night { @has(night) and other.has(night) }

  first = max(@span.first, other.span.first)
  last = min(@span.last, other.span.last)
  for day in 0..7 {
    invariant every night: Night {
      if weekday(night) < day { not (@has(night) and other.has(night)) }
    }

    earliest = next_on(day, first)
    if earliest <= last and @has(earliest) and other.has(earliest) { return true }
  }

  false
}

pub fn Nights.is_empty(self) -> Bool { not @overlaps(self) }

pub fn Nights.falls_on(self, days: Days) -> Bool {
  claim result == every night: Night {
    if @has(night) { days.has(night) }
  }

  Nights { ..self, days: @days.without(days) }.is_empty()
}

// Whether these nights include all of the span's that fall on their days.
pub fn Nights.runs_through(self, span: Span) -> Bool {
  claim result == every night: Night {
    if span.has(night) and @days.has(night) { @has(night) }
  }

  all = Nights { span, days: @days }
  starts_late = span.first < @span.first
    and all.overlaps(Nights { ..all, span: Span { ..span, last: @span.first - 1 } })
  ends_early = @span.last < span.last
    and all.overlaps(Nights { ..all, span: Span { ..span, first: @span.last + 1 } })
  not starts_late and not ends_early
}

pub fn Nights.add_to(self, edit set: Set<Night>) {
  claim every night: Night { set.has(night) == ((old set).has(night) or @has(night)) }

  for night in @span.first..@span.last + 1 {
    if @has(night) { set.add(night) }
  }
}
