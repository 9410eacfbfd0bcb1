// Reads a rate file. README.md describes the format.
import ./meaning
import ./money { Offset }
import ./nights { Days, Night, Nights, Span }
import ./rates { Line, Link, Price, Rate, Room, Terms }

const byte_order_mark = "\u{FEFF}"

pub table Mistake | message: Str {
  bare_cr         | "lines must end with LF or CR LF, and this one has a CR in the middle"
  bad_room        | "expected a room and its floor, such as: room double floor 80"
  bad_name        | "a room's name begins with a letter, and isn't a day of the week"
  repeated_room   | "there's already a room with this name"
  no_room         | "expected a room first, such as: room double floor 80"
  bad_dates       | "expected a date such as 2027-07-02, or FIRST..LAST with the earlier date first"
  bad_price       | "expected a price such as 120 or 99.50, or a room and an offset such as double +20"
  unknown_base    | "expected days such as fri,sat, a price, or the name of a room above this one"
  bad_offset      | "expected an offset after the room's name, such as +20 or -15%"
  bad_min_stay    | "expected a number of nights after min"
  extra_word      | "only `min N` and `contract` may follow the price, once each, and then a # comment"
}

pub data InvalidLine { number: Int, mistake: Mistake }

// A text together with the rooms that were read from it.
pub type RateFile { pub readonly source: Text, pub readonly rooms: List<Room> }

pub fn RateFile.new(source: Str) -> RateFile { RateFile { source, rooms: parse(source) } }

spec fn is_line_as_typed(line: Line, words: [List<u8>]) -> Bool {
  line.rate.terms.is_contracted == meaning.says_contract(words) and every night: Night {
    line.nights.has(night) == meaning.line_includes(words, nights.date(night))
  }
}

// Whether each line has the nights and the contract that its place in the text says.
spec fn have_typed_lines(rooms: [Room], typed: [Str]) -> Bool {
  every room in rooms {
    every line in room.lines {
      line.origin < typed.size and is_line_as_typed(line, meaning.words(typed[line.origin]))
    }
  }
}

spec fn have_typed_floors(rooms: [Room], typed: [Str]) -> Bool {
  every room in rooms {
    any line in typed {
      meaning.gives_floor(meaning.words(line), room.name, room.floor.units)
    }
  }
}

// For each room, the positions of the rate lines below it.
spec fn outline(typed: [Str]) -> List<List<Int>> {
  last = typed.last() else return []
  rooms = outline(typed[..typed.size - 1])
  if meaning.is_room(last) { return rooms + [[]] }
  if not meaning.is_rate(last) or rooms.size == 0 { return rooms }
  rooms.with_item_at(rooms.size - 1, rooms[rooms.size - 1] + [typed.size - 1])
}

// Whether no line is lost, repeated, out of order or in the wrong room.
spec fn have_outline(rooms: [Room], origins: [List<Int>]) -> Bool {
  rooms.size == origins.size and every at, room in rooms {
    room.lines.size == origins[at].size
      and every nth, line in room.lines { line.origin == origins[at][nth] }
  }
}

pub fn parse(text: Str) -> List<Room> {
  spec all = text.trim_prefix(byte_order_mark).lines()
  claim if succeeds {
    have_typed_lines(result, all) and have_outline(result, outline(all))
  }

  claim if succeeds { have_typed_floors(result, all) }

  typed = text.trim_prefix(byte_order_mark).lines()
  var rooms = List<Room>(), heading: Size = 0
  for origin, line in typed {
    invariant have_typed_lines(rooms, typed) and have_outline(rooms, outline(typed[..origin]))
    invariant have_typed_floors(rooms, typed)

    (content, comment) = line.cut('#')
    words = content.words().list()
    {
      // An editor may show a new line there, which a comment would swallow.
      if line.trim().has('\r') { fail Mistake.bare_cr }
      if words.is_empty() {
        if comment is not none { heading += 1 }
      } else if words[0] == "room" {
        rooms.push(parse_room(words, rooms))
      } else {
        if rooms.is_empty() { fail Mistake.no_room }
        terms = Terms { comment: (comment else "").trim(), heading }
        parsed = parse_line(words, rooms[..rooms.size - 1], terms, origin)
        rooms[rooms.size - 1].lines.push(parsed)
      }
    } catch mistake {
      fail InvalidLine { number: origin + 1, mistake }
    }
  }

  rooms
}

fn parse_room(words: [Str], above: [Room]) -> Room {
  claim if succeeds { meaning.gives_floor(words, result.name, result.floor.units) }

  ["room", name, "floor", amount] = words else fail Mistake.bad_room
  floor = money.read(amount) else fail Mistake.bad_room
  if not is_name(name) { fail Mistake.bad_name }
  if above.any(room => room.name == name) { fail Mistake.repeated_room }
  Room { name, floor, lines: [] }
}

// A name mustn't be mistaken for the days or the amount that could stand in its place.
pub fn is_name(word: Str) -> Bool {
  word.get(0) is some(byte) and (byte.is_letter() or byte >= 0x80) and Days.read(word) is none
}

fn parse_line(words: [Str], above: [Room], take terms: Terms, origin: Size) -> Line {
  proved require not terms.is_contracted
  claim if succeeds { result.origin == origin and is_line_as_typed(result, words) }

  span = Span.read(words[0]) else fail Mistake.bad_dates
  days = if words.get(1) is some(word) { Days.read(word) } else { none }
  price_at = if days is none { 1 } else { 2 }
  prove words[price_at - 1] != "contract" and words[price_at - 1] != "min"
  price = parse_price(words[price_at..], above)
  parse_terms(words[price_at + word_count(price)..], edit terms)
  Line {
    nights: Nights { span, days: days else nights.all_week },
    rate: Rate { price, terms },
    origin,
  }
}

// How many words a price takes up on its line.
pub fn word_count(price: Price) -> Size {
  match price {
    :fixed(_) => 1
    :linked(_) => 2
    :held(_, _) => 5
  }
}

// Returns the price that the words begin with.
fn parse_price(words: [Str], above: [Room]) -> Price {
  claim if succeeds {
    word_count(result) <= words.size and not meaning.says_contract(words[..word_count(result)])
  }

  first = words.first() else fail Mistake.bad_price
  amount = money.read(first) else return :linked(parse_link(words, above))
  if words is [_, "instead", "of", ..] {
    :held(amount, parse_link(words[3..], above))
  } else {
    :fixed(amount)
  }
}

fn parse_link(words: [Str], above: [Room]) -> Link {
  if words.is_empty() or not is_name(words[0]) { fail Mistake.bad_price }
  base = above.find_where(room => room.name == words[0]) else fail Mistake.unknown_base
  word = words.get(1) else fail Mistake.bad_offset
  offset = Offset.read(word) else fail Mistake.bad_offset
  Link { base, offset }
}

fn parse_terms(words: [Str], edit terms: Terms) {
  proved require not terms.is_contracted
  claim if succeeds { terms.is_contracted == meaning.says_contract(words) }
  claim if succeeds and not terms.is_contracted {
    words.size == 0 or (words.size == 2 and words[0] == "min")
  }

  match words {
    [] => {}
    ["contract"] => terms.is_contracted = true
    ["min", count] => terms.min_stay = parse_min_stay(count)
    ["min", count, "contract"] | ["contract", "min", count] => {
      terms.is_contracted = true
      terms.min_stay = parse_min_stay(count)
    }
    else => fail Mistake.extra_word
  }
}

fn parse_min_stay(word: Str) -> Int {
  if word.to_int() is some(count) and count >= 1 { count } else { fail Mistake.bad_min_stay }
}
