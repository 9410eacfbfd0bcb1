// Holds a festival and then calls it off, which should give its season's lines back (rule 7 in
// NOTES.md). Chosen cases come first, and then drawn ones.
import random
import server/scenarios { read_file, run_command }
import ./helpers {
  changed, drawn_part, festival, hotel, jazz, long_weekend, night_of, plain_summer, summer,
}
import ./main { lines_after, sale, summary_of, with_rates }
import ./money
import ./nights { Nights, Span, all_week }
import ./pricing { Change, NewTerms }
import ./rate_file
import ./rates { Line }

const weekend_summer = """
  2027-06-01..2027-08-31           100
  2027-06-01..2027-08-31  fri,sat  120
  """

test "a festival splits a season and its weekend line" with scenarios {
  expect lines_after(weekend_summer, ["180 {long_weekend}"]) == """
    2027-06-01..2027-07-07           100
    2027-07-08..2027-07-11           180
    2027-07-12..2027-08-31           100
    2027-06-01..2027-07-07  fri,sat  120
    2027-07-12..2027-08-31  fri,sat  120
    """
}

test "a festival that's given night by night still splits its season" with scenarios {
  expect lines_after(weekend_summer, ["180 2027-07-08 2027-07-09 2027-07-10 2027-07-11"]) == """
    2027-06-01..2027-07-07           100
    2027-07-08..2027-07-11           180
    2027-07-12..2027-08-31           100
    2027-06-01..2027-07-08  fri,sat  120
    2027-07-11..2027-08-31  fri,sat  120
    """
}

test "setting the old price back rejoins the season and lifts the exceptions" with scenarios {
  with_rates(hotel, () => {
    expect run_command(sale).exit_code == 0
    expect run_command(sale.replace("85", "120")).exit_code == 0
    expect read_file("rates") == hotel
  })
}

test "putting a festival's old rate back rejoins every room's season" with scenarios {
  (price, days) = (each("180", "85"), each("mon-sun", "fri,sat"))
  with_rates(plain_summer, () => {
    _ = summary_of("{jazz.replace("180", price)} --days {days}")
    _ = summary_of("double 100 {festival} --min 1 --comment '' --followers --days {days}")
    _ = summary_of("double keep {festival} --comment summer")
    expect read_file("rates") == plain_summer
  })
}

test "a season rejoins after a festival that was at the floor on just some nights" with scenarios {
  (change, undo) = each(
    ("single 'double -40'", "single 'double -20'"),
    ("double -20 --min 3 --followers", "double +20 --min 1 --followers"),
  )
  double = """
    room double floor 50
    2027-06-01..2027-08-31  100
    2027-06-01..2027-08-31  fri,sat  120
    2027-07-15..2027-07-18  130
    """
  single = "room single floor 70\n2027-06-01..2027-08-31  double -20\n"
  with_rates("{double}\n{single}", () => {
    _ = summary_of("{change} 2027-07-13..2027-07-23")
    _ = summary_of("{undo} 2027-07-13..2027-07-23")
    expect (read_file("rates") else "").ends_with(single)
  })
}

test "a season with a weekend line rejoins, whichever days are put back first" with scenarios {
  (midweek, weekend) = ("100 {long_weekend} --days sun-thu", "120 {long_weekend} --days fri,sat")
  split = lines_after(weekend_summer, ["180 {long_weekend}"])
  expect lines_after(split, [midweek, weekend]) == weekend_summer
  expect lines_after(split, [weekend, midweek]) == weekend_summer
}

test "a season rejoins although no two pieces of its weekend line are neighbors" with scenarios {
  fortnight = "2027-07-08..2027-07-21"
  (held, midweek) = ("180 {fortnight}", "100 {fortnight} --days sun-thu")
  fridays = "120 {fortnight} --days fri"
  expect lines_after(weekend_summer, [held, "120 {fortnight}", midweek]) == weekend_summer
  expect lines_after(weekend_summer, [held, fridays, midweek, "120 2027-07-17", "120 2027-07-10"])
    == weekend_summer
}

test "a season rejoins although one of its pieces has ended up above the others" with scenarios {
  expect lines_after(weekend_summer, [
    "180 2027-07-05..2027-07-08",
    "100 2027-07-05..2027-07-06 --days sun-tue",
    "100 2027-07-05..2027-07-08 --days sun,tue,wed",
    "100 2027-07-08",
  ]) == weekend_summer
}

test "overlapping weekday lines come back by date or by days" with scenarios {
  typed = "{summer} 100\n{summer} fri-sun 110\n{summer} sat 130"
  by_date = ["180 2027-07-10..2027-07-11", "130 2027-07-10", "110 2027-07-11"]
  by_days = [
    "180 {long_weekend}",
    "130 {long_weekend} --days sat",
    "110 {long_weekend} --days fri,sun",
    "100 {long_weekend} --days mon-thu",
  ]
  expect lines_after(typed, by_days) == typed
  expect lines_after(typed, by_date) == typed
}

test "a festival's remnant doesn't give a weekday line more days" with scenarios {
  weekend = "2027-07-09..2027-07-10"
  typed = "{summer}         100\n{summer} fri     110\n{summer} sat     130"
  expect lines_after(typed, ["180 {weekend}", "110 {weekend}", "130 2027-07-10"]) == typed
}

// A season with weekday lines, and a room that a cheap festival takes to its floor.
fn drawn_hotel(season: Span, may_share_days: Bool, edit rng: random.Rng) -> Text {
  weekday_lines = match rng.below(if may_share_days { 7 } else { 4 }) {
    0 => "{season}  fri,sat  120"
    1 => "{season}  fri,sat  120  min 2  # weekends"
    2 => "{season}  fri      110\n{season}  sat      130"
    3 => "{season}  sat      130"
    4 => "{season}  fri-sun  110\n{season}  sat      130"
    5 => "{season}  fri,sat  110\n{season}  sat      130"
    else => "{season}  thu-sun  110\n{season}  fri,sat  130"
  }

  """
    room double floor 50
    {season}           100
    {weekday_lines}
    room single floor 70
    {season}           double -20
    """
}

// How the nights that had one rate are put back.
type Way = by_days | day_by_day | night_by_night | run_by_run | haphazardly

fn Way.requests(self, all: Nights, edit rng: random.Rng) -> List<Nights> {
  if self is :by_days { return [all] }
  var requests = List<Nights>()
  for night in all.span.first..=all.span.last {
    if not all.has(night) { continue }
    if self is :day_by_day {
      var days = nights.no_days
      days.chosen[nights.weekday(night)] = true
      requests.push_unique(Nights { span: all.span, days })
    } else if self is :run_by_run and all.has(night - 1) {
      requests[requests.size - 1].span.last = night
    } else {
      requests.push(Nights { span: Span { first: night, last: night }, days: all_week })
    }
  }

  if self is :haphazardly {
    for _ in 0..6 { requests.push(drawn_part(all, edit rng)) }
  }

  requests
}

// Gives some nights the rate of a line.
fn restoring(line: Line, request: Nights) -> Change {
  :fixed(amount) = line.rate.price else panic("the first room has no links")
  terms = NewTerms { min_stay: line.rate.terms.min_stay, comment: line.rate.terms.comment }
  Change { room: 0, nights: [request], price: :exactly(amount), terms }
}

data Festival {
  before: Int,  // How many of the season's nights come before it.
  length: Int,
  after: Int,
  ways: List<Way>,              // Each rate is put back in one of these.
  is_leveled: Bool = false,     // Whether all of its nights are first given one of the old rates.
  may_share_days: Bool = true,  // Whether one weekday line may override some days of another.
}

// Holds the festival, and puts its nights back in a drawn order. Returns the file as it began and
// as it ends.
fn Festival.call_off(self, edit rng: random.Rng) -> (Text, Text) {
  first = night_of("2027-07-01") + rng.below(7)
  held = Nights { span: Span { first, last: first + @length - 1 }, days: all_week }
  season = Span { first: first - @before, last: held.span.last + @after }
  original = drawn_hotel(season, @may_share_days, edit rng)
  lines = rate_file.parse(original)[0].lines
  var changes = List<Change>(), days_left = all_week
  for line in reverse lines {
    days = days_left.without(all_week.without(line.nights.days))
    days_left = days_left.without(days)
    way = @ways[rng.below(@ways.size)]
    for request in way.requests(Nights { ..held, days }, edit rng) {
      changes.push(restoring(line, request))
    }
  }

  rng.shuffle(edit changes)
  if @is_leveled {
    changes.insert(0, restoring(lines[rng.below(lines.size)], held))
  }

  var text = changed(original, Change {
    room: 0,
    nights: [held],
    price: if rng.below(2) == 0 { :exactly(180) } else { :exactly(60) },
    step: if rng.below(3) == 0 { money.Step { cents: 800 } } else { money.one_cent },
    terms: NewTerms { min_stay: if rng.below(2) == 0 { 3 } else { none } },
  })

  for change in changes { text = changed(text, change) }

  (original, text)
}

fn single_spaced(text: Str) -> List<Text> {
  text.lines().map(line => line.words().list().join(" "))
}

// Separate weekday lines may come back in another order, which means the same.
test "calling off a festival gives its season's lines back, in any order" (seed: u64) {
  var rng = random.new(seed)
  for _ in 0..10 {
    // Haphazard pieces can be seven nights apart in a longer festival, which is past the limit.
    length = 1 + rng.below(if rng.below(2) == 0 { 6 } else { 24 })
    drawn = Festival {
      before: 7 + rng.below(7),
      length,
      after: 7 + rng.below(7),
      ways: Way.all.filter(way => length < 7 or way is not :haphazardly),
      is_leveled: rng.below(3) == 0,
    }

    (original, text) = drawn.call_off(edit rng)
    if drawn.ways.has(:haphazardly) {
      // A long list of days pushes a piece's price along, and a joined line keeps that column.
      expect single_spaced(text).sorted() == single_spaced(original).sorted()
    } else {
      expect text.lines().sorted() == original.lines().sorted()
    }
  }
}

// There a line may come back without the dates on which it was never in force.
test "a festival in a season's first or last week leaves no more lines, if it's put back in one way" (
  seed: u64,
) {
  var rng = random.new(seed)
  for _ in 0..10 {
    var margins = [rng.below(7), 7 + rng.below(7)]
    rng.shuffle(edit margins)
    way = [Way.by_days, :day_by_day, :night_by_night, :run_by_run][rng.below(4)]
    drawn = Festival {
      before: margins[0],
      length: 1 + rng.below(24),
      after: margins[1],
      ways: [way],
      // Going back by date can leave such lines looking like two typed seasons, which is a limit.
      may_share_days: way is :by_days,
    }

    (original, text) = drawn.call_off(edit rng)
    expect text.lines().size == original.lines().size
  }
}
