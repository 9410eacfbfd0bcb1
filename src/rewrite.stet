// Writes changed rooms back into the text that they were read from. Unedited lines are copied, and
// an edited one takes its layout and its ending from the line that it was made from.
import ./money
import ./nights { Days }
import ./rate_file { RateFile }
import ./rates { Line, Price, Rate, Room }

pub fn text(file: RateFile, after: [Room]) -> Text {
  claim rate_file.parse(result) returns found and rates.say_the_same(found, after)

  source = file.source
  newline = if source.contains("\r\n") { "\r\n" } else { "\n" }
  written = if source.ends_with("\n") {
    replace_lines(source, file.rooms, after)
  } else {
    "{replace_lines("{source}{newline}", file.rooms, after).trim_suffix(newline)}"
  }

  // The rules are proved of `after`, so this is what carries them over to the file.
  if not reads_as(written, after) { panic("the new text doesn't read back as the new rates") }
  written
}

fn reads_as(written: Str, rooms: [Room]) -> Bool {
  found = rate_file.parse(written) catch rate_file.InvalidLine(_) { return false }
  found.map(without_origins) == rooms.map(without_origins)
}

fn without_origins(room: Room) -> Room {
  Room { ..room, lines: room.lines.map(line => Line { ..line, origin: 0, is_edited: false }) }
}

fn replace_lines(source: Str, before: [Room], after: [Room]) -> Text {
  typed = source.split('\n').list()

  // The lines to write in place of each one that was typed.
  var places = List<List<Text>>()
  for line in typed { places.push([line]) }

  for at, room in before {
    originals = Map.of(room.lines, line => (line.origin, line))
    for line in room.lines { places[line.origin].clear() }

    // A line takes its original's place, unless it has moved below a later one.
    var place: Size = 0
    for line in after[at].lines {
      place = max(place, line.origin)
      original = originals.get(line.origin) else panic("every line has an original")
      places[place].push(line_text(typed[line.origin], original, line, after))
    }
  }

  places.flat_map(lines => lines).join("\n")
}

fn line_text(typed: Str, original: Line, line: Line, rooms: [Room]) -> Text {
  if line.nights == original.nights and line.rate == original.rate { return typed }

  dates = Field.of(typed, 0, words: 1)
  has_days = Days.read(Field.of(typed, dates.end, words: 1).text) is not none
  days = Field.of(typed, dates.end, words: if has_days { 1 } else { 0 })
  price = Field.of(
    typed,
    if has_days { days.end } else { dates.end },
    words: rate_file.word_count(original.rate.price),
  )

  var written = "{dates.gap}"
  written.add(
    if line.nights.span == original.nights.span { dates.text } else { "{line.nights.span}" }
  )

  if line.nights.days == original.nights.days {
    if has_days { days.align(edit written, days.text) }
  } else if line.nights.days != nights.all_week {
    if has_days {
      days.align(edit written, "{line.nights.days}")
    } else {
      written.add("{days.short_gap()}{line.nights.days}")
    }
  }

  is_same_price = line.rate.price == original.rate.price
  price.align(
    edit written,
    if is_same_price { price.text } else { price_text(line.rate.price, rooms) },
  )

  add_ending(edit written, typed, price.end, original.rate, line.rate)
  if line.rate.terms == original.rate.terms { return written }

  comment = line.rate.terms.comment
  if comment != original.rate.terms.comment { written = with_comment(written, comment) }
  "{written.trim_end()}{if typed.ends_with("\r") { "\r" } else { "" }}"
}

// Adds what was typed after the price, with the minimum stay of `now`. That never changes on a
// contracted line, so an old one that does is just after the price.
fn add_ending(edit written: Text, typed: Str, price_end: Size, was: Rate, now: Rate) {
  is_lifted = was.price is :held(_, _) and now.price is not :held(_, _)
  min_stay = now.terms.min_stay
  if min_stay == was.terms.min_stay {
    return add_rest(edit written, typed, price_end, closes_up: is_lifted)
  }

  keyword = Field.of(typed, price_end, words: 1)
  count = Field.of(typed, keyword.end, words: 1)
  if keyword.text != "min" {
    written.add("  min {min_stay}")
    add_rest(edit written, typed, price_end, closes_up: is_lifted)
  } else if min_stay == 1 {
    add_rest(edit written, typed, count.end, closes_up: true)
  } else {
    retyped = "{typed[..keyword.end]}{count.gap}{min_stay}{typed[count.end..]}"
    add_rest(edit written, retyped, price_end, closes_up: is_lifted)
  }
}

// Adds the rest of a typed line, in its column. With `closes_up`, what came before it has gone, so
// it moves back if it looks to have been pushed along by that.
fn add_rest(edit written: Text, typed: Str, from: Size, closes_up: Bool) {
  rest = Field.of(typed, from, words: 0)
  if typed[from..].is_blank() or (closes_up and rest.gap == rest.short_gap()) {
    written.add(typed[from..])
  } else {
    rest.align(edit written, typed[rest.end..])
  }
}

fn with_comment(line: Str, comment: Str) -> Text {
  (content, replaced) = line.cut('#')
  if comment.is_empty() { return content }
  if replaced is none { "{content.trim_end()}  # {comment}" } else { "{content}# {comment}" }
}

fn price_text(price: Price, rooms: [Room]) -> Text {
  match price {
    :fixed(amount) => money.short(amount)
    :linked(link) => "{rooms[link.base].name} {link.offset}"
    :held(amount, link) => "{money.short(amount)} instead of {rooms[link.base].name} {link.offset}"
  }
}

// Some words of a typed line, with the white space before them and the column where they begin.
data Field { gap: Str, column: Size, text: Str, end: Size }

const space = ascii_set_where(byte => byte.is_space())
const ends_word = ascii_set_where(byte => byte.is_space() or byte == '#')

fn Field.of(typed: Str, from: Size, words: Size) -> Field {
  start = typed.skip(from, space)
  var end = start
  for _ in 0..words {
    end = typed.skip(end, space)
    while end < typed.size and not ends_word.has(typed[end]) { end += 1 }
  }

  Field {
    gap: typed[from..start],
    column: typed[..start].char_count(),
    text: typed[start..end],
    end,
  }
}

fn Field.short_gap(self) -> Str {
  if @gap.has('\t') { "\t" } else { @gap.first_bytes(2) }
}

// Adds `content` in this field's column, or just after what's written if that has passed it.
fn Field.align(self, edit written: Text, content: Str) {
  room_left = @column - written.char_count()
  if @gap.has('\t') {
    written.add(@gap)
  } else if room_left > 0 {
    written.add(" ".repeat(room_left))
  } else {
    written.add(@short_gap())
  }

  written.add(content)
}
