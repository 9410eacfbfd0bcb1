// What the commands print.
import unicode
import ./money { Money }
import ./nights { Night, Span }
import ./patch { Refusal }
import ./pricing { Change }
import ./rates { Link, Room }

// Lists each night's prices, with a column for each room.
pub fn calendar(rooms: [Room], span: Span) -> Text {
  var heading: List<Text> = ["night"]
  for room in rooms { heading.push(room.name) }
  var rows: List<List<Text>> = [heading]
  for night in span.first..=span.last {
    var row: List<Text> = ["{nights.date(night)} {nights.weekday_names[nights.weekday(night)]}"]
    for room in 0..rooms.size { row.push(calendar_cell(rooms, room, night)) }
    rows.push(row)
  }

  unicode.format_table(rows, [])
}

fn calendar_cell(rooms: [Room], room: Size, night: Night) -> Text {
  var cell = price_text(rates.find_price(rooms, room, night))
  rate = rates.find_rate(rooms[room].lines, night) else return cell
  terms = rate.terms
  if terms.min_stay > 1 { cell.add(" min {terms.min_stay}") }
  if terms.is_contracted { cell.add(" contract") }
  cell
}

// What a change did to one room on one night.
data Effect { was: Text, now: Text, note: Text }

// Lists what a change did, with a row for the nights of a room that it affected in the same way.
pub fn summary(before: [Room], after: [Room], change: Change) -> Text {
  listed = change.night_list()
  var rows = List<List<Text>>()
  for room in 0..before.size {
    var groups = Map<Effect, List<Night>>()
    for night in listed {
      if effect_on(before, after, change, room, night) is some(effect) {
        groups.get_or_insert(effect, []).push(night)
      }
    }

    for effect, group in groups {
      rows.push([
        before[room].name,
        if effect.was == effect.now {
          "stays {effect.was}"
        } else {
          "{effect.was} -> {effect.now}"
        },
        group.size.with_noun("night", "nights"),
        "{Span { first: group[0], last: group[group.size - 1] }}",
        effect.note,
      ])
    }
  }

  unicode.format_table(rows, [])
}

// Returns none if the change didn't reach the room that night, and didn't move its base either.
fn effect_on(before: [Room], after: [Room], change: Change, room: Size, night: Night) -> Effect? {
  rate = try rates.find_rate(after[room].lines, night)
  if not change.reaches(before, room, night) {
    base = (try rate.price.link()).base
    if rates.find_price(before, base, night) == rates.find_price(after, base, night) { return none }
  }

  is_at_floor = rate.price is :held(amount, link)
    and amount == after[room].floor
    and gives_less(link, amount, after, night)
  var notes = List<Text>()
  if rate.terms.is_contracted {
    notes.push("contracted")
  } else if is_at_floor {
    notes.push("held at its floor")
  }

  if change.terms.min_stay is not none {
    was = rates.find_rate(before[room].lines, night)
      else panic("a change never gives a night its first line")
    min_stay = was.terms.min_stay
    if min_stay != rate.terms.min_stay { notes.push("min {min_stay} -> {rate.terms.min_stay}") }
  }

  Effect {
    was: price_text(rates.find_price(before, room, night)),
    now: price_text(rates.find_price(after, room, night)),
    note: notes.join(", "),
  }
}

fn gives_less(link: Link, amount: Money, rooms: [Room], night: Night) -> Bool {
  base = rates.find_price(rooms, link.base, night) else return false
  link.offset.applied_to(base) < amount.units
}

pub fn refusal(refused: Refusal) -> Text {
  problem = match refused.reason {
    :no_price => "has no price"
    :too_large => "would cost 100 billion or more"
    :below_floor(cents) =>
      "would be {money.Hundredths.units(cents)}, below its floor of {refused.floor},"
    :base_has_no_price(base) => "can't follow {base}, which has no price"
    :base_not_above(base) =>
      return "{refused.room} can't follow {base}, which isn't a room above it"
  }

  "{refused.room} {problem} on {nights.date(refused.night)}"
}

fn price_text(price: Money?) -> Text {
  if price is some(amount) { amount.text() } else { "-" }
}
