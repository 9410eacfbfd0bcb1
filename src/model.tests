// Small generated hotels, and a plain model of a change that works a night at a time. It knows
// nothing about editing lines, and shares no arithmetic with the program.
import random
import ./helpers { span_of }
import ./money
import ./nights { Days, Nights }
import ./pricing { Change, NewPrice, NewTerms }
import ./rates { Terms }

// A day of February 2027, which has four weeks and begins on a Monday.
pub type Day = Int where 1 <= it <= 28
pub type RoomNumber = Int where 0 <= it < room_count

pub const room_count = 4
const floors = [50, 70, 60, 65]

// Unless an entry says otherwise, r1 and r3 both follow r0, and r2 follows it through r1.
const usual_bases: [RoomNumber; room_count] = [0, 0, 1, 0]

pub table Week | text: Str | pattern: Str {
  whole        | "mon-sun" | "xxxxxxx"
  weekend      | "fri,sat" | "....xx."
  midweek      | "sun-thu" | "xxxx..x"
  saturday     | "sat"     | ".....x."
}

pub data Dates { one: Day, other: Day, week: Week }

fn Dates.has(self, day: Int) -> Bool {
  min(@one, @other) <= day <= max(@one, @other) and @week.pattern[(day - 1) % 7] == 'x'
}

fn Dates.range(self) -> Text {
  "2027-02-{min(@one, @other).zero_pad(2)}..2027-02-{max(@one, @other).zero_pad(2)}"
}

pub fn Dates.text(self) -> Text { "{@range()} {@week.text}" }

pub table Formula | text: Str {
  usual           | "100"
  low             | "55"
  high            | "120"
  less            | "-20"
  much_less       | "-60"
  discount        | "-12.5%"
  more            | "+20"
}

fn Formula.is_relative(self) -> Bool { self is not (:usual | :low | :high) }

fn Formula.cents(self, base: Int?) -> Int? {
  match self {
    :usual => 10_000
    :low => 5500
    :high => 12_000
    :less => (try base) - 2000
    :much_less => (try base) - 6000
    :discount => ((try base) * 7 + 4) / 8
    :more => (try base) + 2000
  }
}

pub table Ending | text: Str {
  plain          | ""
  two_nights     | " min 2"
  comment        | " # fair"
  contract       | " contract"
}

pub data Entry {
  room: RoomNumber,
  dates: Dates,
  formula: Formula,
  base: RoomNumber,       // Chooses among the rooms above, if the formula is relative.
  is_held: Bool = false,  // Makes a relative formula an exception, at 70.
  ending: Ending = :plain,
  has_heading: Bool = false,  // Puts a comment on a line of its own above this one.
}

pub type MinStay = Int where 1 <= it <= 3

pub table Comment | text: Str {
  blank           | ""
  fair            | "fair"
  misleading      | "min 2 # contract"
}

// Some floors are multiples of these, and some aren't.
pub table Step | text: Str | cents: Int {
  five         | "5"       | 500
  half         | "0.50"    | 50
  eight        | "8"       | 800
  forty        | "40"      | 4000
  odd          | "0.03"    | 3
}

pub data Request {
  room: RoomNumber,
  dates: Dates,
  more: Dates?,
  formula: Formula?,         // This is none for `keep`.
  base: RoomNumber? = none,  // Makes a relative formula a link, and not a move.
  step: Step? = none,
  min_stay: MinStay? = none,
  comment: Comment? = none,
  with_followers: Bool = false,
}

fn Request.link(self) -> Link? {
  formula = try @formula
  if formula.is_relative() { Link { base: try @base, formula } } else { none }
}

fn Request.price_text(self) -> Text { @link()?.text() else "{@formula?.text else "keep"}" }

fn Request.has(self, day: Day) -> Bool {
  @dates.has(day) or (@more is some(more) and more.has(day))
}

fn Request.rounded(self, cents: Int) -> Int {
  step = @step?.cents else return cents
  below = cents - cents.floor_mod(step)
  above = below + step
  if cents - below < above - cents { below } else { above }
}

pub fn Request.is_mistake(self) -> Bool {
  if @formula is none and @step is not none { return true }
  (@formula is none or @with_followers) and @min_stay is none and @comment is none
}

// A command line has one list of days for all of its dates.
pub fn Request.with_one_week(self) -> Request {
  Request { ..self, more: @more.map(dates => Dates { ..dates, week: @dates.week }) }
}

pub fn Request.arguments(self) -> Text {
  require self == @with_one_week()

  var text = "r{@room} '{@price_text()}' {@dates.range()}"
  if @more is some(dates) { text.add(" {dates.range()}") }
  if @dates.week is not :whole { text.add(" --days {@dates.week.text}") }
  if @step is some(step) { text.add(" --round {step.text}") }
  if @min_stay is some(count) { text.add(" --min {count}") }
  if @comment is some(comment) { text.add(" --comment ' {comment.text} '") }
  if @with_followers { text.add(" --followers") }
  text
}

pub fn Request.change(self) -> Change {
  var all: List<Dates> = [@dates]
  if @more is some(dates) { all.push(dates) }
  Change {
    room: @room,
    nights: all.map(dates => Nights {
      span: span_of(dates.range()),
      days: Days.read(dates.week.text) else panic("those are days"),
    }),
    price: NewPrice.read(@price_text()) else panic("that's a price"),
    step: money.Step { cents: @step?.cents else 1 },
    terms: NewTerms {
      min_stay: @min_stay,
      comment: @comment?.text,
      with_followers: @with_followers,
    },
  }
}

// Generated entries seldom meet or agree, so they leave little to remove or join. These are crowded
// into two rooms, with few prices and few dates. Sometimes the second is mostly contracted.
pub fn crowded(edit rng: random.Rng) -> (List<Entry>, Request) {
  var entries = List<Entry>()
  usual_ending: Ending = if rng.below(3) == 0 { :contract } else { :plain }
  for _ in 0..rng.below(12) {
    room: RoomNumber = rng.below(2)
    formulas: [Formula] = if room == 0 { [:usual, :usual, :high] } else { [:usual, :less, :less] }
    entries.push(Entry {
      room,
      dates: crowded_dates(edit rng),
      formula: formulas[rng.below(3)],
      base: 0,
      is_held: rng.below(2) == 0,
      ending: Ending.all.get(rng.below(20)) else if room == 0 { :plain } else { usual_ending },
      has_heading: rng.below(20) == 0,
    })
  }

  request = Request {
    room: if rng.below(4) == 0 { 1 } else { 0 },
    dates: crowded_dates(edit rng),
    more: if rng.below(3) == 0 { crowded_dates(edit rng) } else { none },
    formula: [Formula.usual, :low, :high, :less][rng.below(4)],
  }

  (entries, request)
}

// Gives a crowded request some of a link, `keep`, a step, a minimum stay, a comment and followers.
pub fn Request.with_whole_rate(self, edit rng: random.Rng) -> Request {
  Request {
    ..self,
    room: rng.below(2),
    formula: if rng.below(3) == 0 { none } else { @formula },
    base: 0,
    step: Step.all.get(rng.below(15)),
    min_stay: MinStay.of(rng.below(3)),
    comment: Comment.all.get(rng.below(6)),
    with_followers: rng.below(2) == 0,
  }
}

// Returns one or more of the month's first five blocks of four days.
pub fn crowded_dates(edit rng: random.Rng) -> Dates {
  (one, other) = (rng.below(5), rng.below(5))
  week = Week.all.get(rng.below(8)) else :whole
  Dates { one: 4 * min(one, other) + 1, other: 4 * max(one, other) + 4, week }
}

data Link { base: RoomNumber, formula: Formula }

fn Link.text(self) -> Text { "r{@base} {@formula.text}" }

// One room on one night. It has no terms if no line covers it.
data Cell { cents: Int? = none, link: Link? = none, is_held: Bool = false, terms: Terms? = none }

fn Cell.is_contracted(self) -> Bool { @terms?.is_contracted else false }

fn Cell.min_stay(self) -> Int { @terms?.min_stay else 1 }

fn Cell.take_terms(edit self, request: Request) {
  edit terms = @terms else panic("a line covers the night")
  if request.min_stay is some(count) { terms.min_stay = count }
  if request.comment is some(comment) { terms.comment = comment.text }
}

// `given` is what the link comes to, in cents.
fn Cell.following(self, link: Link, given: Int, room: RoomNumber, request: Request) -> Cell {
  var cents = request.rounded(given)
  if cents != @cents {
    while cents < floors[room] * 100 { cents += request.step?.cents else 1 }
  }

  Cell { cents, link, is_held: cents != given, terms: @terms }
}

fn Cell.price_text(self) -> Text {
  if @cents is some(cents) { "{cents / 100}.{(cents % 100).zero_pad(2)}" } else { "-" }
}

pub type Model {
  pub readonly first_text: Text,
  cells: List<List<Cell>>,
  contracts: List<List<Cell>>,  // What each night's last contracted line says.
  headings: Size = 0,
}

// The entries go over a line for the whole month in each room, unless there are to be gaps.
pub fn Model.new(entries: [Entry], has_gaps: Bool) -> Model {
  cells = List.filled(room_count, List.filled(29, Cell {}))
  var model = Model { first_text: "", cells, contracts: cells }
  for room in 0..room_count {
    model.first_text.add("room r{room} floor {floors[room]}\n")
    month = Dates { one: 1, other: 28, week: :whole }
    formula: Formula = if room == 0 { :usual } else { :less }
    if not has_gaps {
      model.add(Entry { room, dates: month, formula, base: usual_bases[room] })
    }

    for entry in entries {
      if entry.room == room and (room > 0 or not entry.formula.is_relative()) { model.add(entry) }
    }
  }

  model
}

fn Model.add(edit self, entry: Entry) {
  Entry { room, dates, formula, ending, .. } = entry
  if entry.has_heading {
    @headings += 1
    @first_text.add("\n# heading {@headings}\n")
  }

  link: Link? = if formula.is_relative() { Link { base: entry.base % room, formula } } else { none }
  is_held = entry.is_held and link is not none
  @first_text.add("{dates.text()} ")
  if is_held { @first_text.add("70 instead of ") }
  if link is some(found) { @first_text.add("r{found.base} ") }
  @first_text.add("{formula.text}{ending.text}\n")

  terms = Terms {
    is_contracted: ending is :contract,
    min_stay: if ending is :two_nights { 2 } else { 1 },
    comment: if ending is :comment { "fair" } else { "" },
    heading: @headings,
  }

  for day in 1..=28 {
    if not dates.has(day) { continue }
    base = if link is some(found) { @cells[found.base][day].cents } else { none }
    cents: Int? = if is_held { 7000 } else { formula.cents(base) }
    @cells[room][day] = Cell {
      cents: if cents is some(amount) and amount >= 0 { amount } else { none },
      link,
      is_held,
      terms,
    }

    if terms.is_contracted { @contracts[room][day] = @cells[room][day] }
  }
}

// The hotel with just the contracted lines of one room. The rooms that follow it aren't updated.
pub fn Model.without_blackouts(self, room: RoomNumber) -> Model {
  var model = self
  model.cells[room] = @contracts[room]
  model
}

pub fn Model.cents(self, room: RoomNumber, day: Day) -> Int? { @cells[room][day].cents }

pub fn Model.link(self, room: RoomNumber, day: Day) -> Text? { @cells[room][day].link?.text() }

pub fn Model.terms(self, room: RoomNumber, day: Day) -> Terms? { @cells[room][day].terms }

// The command also refuses a request that has no nights, or only contracted ones.
pub fn Model.has_open_night(self, request: Request) -> Bool {
  any day in 1..29 {
    request.has(day) and not @cells[request.room][day].is_contracted()
  }
}

// What `show` prints for the rooms on one day, with single spaces.
pub fn Model.row(self, day: Day) -> Text {
  var words = List<Text>()
  for room in @cells {
    cell = room[day]
    words.push(cell.price_text())
    if cell.min_stay() > 1 { words.push("min {cell.min_stay()}") }
    if cell.is_contracted() { words.push("contract") }
  }

  words.join(" ")
}

// The requested room, and those that `--followers` gets to from it.
fn Model.reached(self, request: Request, day: Day) -> List<Int> {
  if not request.has(day) { return [] }
  var rooms: List<Int> = [request.room]
  if not request.with_followers { return rooms }
  for room in request.room + 1..room_count {
    link = @cells[room][day].link else continue
    if rooms.has(link.base) and not @cells[link.base][day].is_contracted() { rooms.push(room) }
  }

  rooms
}

// The summary's rows, with single spaces.
pub fn Model.summary(self, request: Request, next: Model) -> List<Text> {
  var groups = Map<(Text, Text), List<Int>>()
  for room in 0..room_count {
    for day in 1..=28 {
      (was, now) = (@cells[room][day], next.cells[room][day])
      has_base_moved =
        now.link is some(link) and @cells[link.base][day].cents != next.cells[link.base][day].cents
      if not (has_base_moved or @reached(request, day).has(room)) { continue }
      move = if was.cents == now.cents { "stays" } else { "{was.price_text()} ->" }
      gives_less = now.link is some(link)
        and link.formula.cents(next.cells[link.base][day].cents) is some(given)
        and given < floors[room] * 100
      var notes = List<Text>()
      if now.is_contracted() {
        notes.push("contracted")
      } else if now.is_held and now.cents == floors[room] * 100 and gives_less {
        notes.push("held at its floor")
      }

      if was.min_stay() != now.min_stay() { notes.push("min {was.min_stay()} -> {now.min_stay()}") }
      groups.get_or_insert(("r{room} {move} {now.price_text()}", notes.join(", ")), []).push(day)
    }
  }

  groups.map(((move, note), days) => {
    var row = "{move} {days.size.with_noun("night", "nights")} 2027-02-{days[0].zero_pad(2)}"
    if days.size > 1 { row.add("..2027-02-{days[days.size - 1].zero_pad(2)}") }
    if not note.is_empty() { row.add(" {note}") }
    row
  })
}

// Returns none if the request should be refused.
pub fn Model.changed(self, request: Request) -> Model? {
  var next = self
  for day in 1..=28 {
    if not request.has(day) { continue }
    cell = @cells[request.room][day]
    if cell.is_contracted() { continue }
    if cell.terms is none { return none }
    formula = request.formula else continue
    if request.link() is some(link) {
      if link.base >= request.room { return none }
      given = try link.formula.cents(@cells[link.base][day].cents)
      next.cells[request.room][day] = cell.following(link, given, request.room, request)
    } else {
      cents = request.rounded(try formula.cents(cell.cents))
      if cents == cell.cents { continue }
      if cents < floors[request.room] * 100 { return none }
      next.cells[request.room][day] = Cell { cents, terms: cell.terms }
    }

    for room in request.room + 1..room_count {
      // No contract changes, but one that has no price to keep gives whatever its link comes to.
      if @contracts[room][day] is Cell { cents: none, link: some(unpriced), .. }
          and unpriced.formula.cents(next.cells[unpriced.base][day].cents) is some(cents)
          and cents >= 0 {
        next.contracts[room][day].cents = cents
      }

      follower = @cells[room][day]
      link = follower.link else continue
      base = next.cells[link.base][day].cents
      if base == @cells[link.base][day].cents { continue }
      if follower.is_contracted() and follower.cents is none { return none }
      if follower.is_contracted() { continue }
      next.cells[room][day] = follower.following(link, try link.formula.cents(base), room, request)
    }
  }

  for day in 1..=28 {
    for room in @reached(request, day) {
      if not @cells[room][day].is_contracted() { next.cells[room][day].take_terms(request) }
    }
  }

  next
}
