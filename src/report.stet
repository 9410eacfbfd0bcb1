// The tables that the commands print.
import unicode
import ./money { Money }
import ./nights { Night, Span }
import ./rates { Room }

// Lists each night's prices, with a column for each room.
pub fn calendar(rooms: [Room], span: Span) -> Text {
  var heading: List<Text> = ["night"]
  for room in rooms { heading.push(room.name) }
  var rows: List<List<Text>> = [heading]
  for night in span.first..=span.last {
    var row: List<Text> = ["{nights.date(night)} {nights.weekday_names[nights.weekday(night)]}"]
    for room in 0..rooms.size { row.push(calendar_cell(rooms, room, night)) }
    rows.push(row)
  }

  unicode.format_table(rows, [])
}

fn calendar_cell(rooms: [Room], room: Size, night: Night) -> Text {
  var cell = price_text(rates.find_price(rooms, room, night))
  at = rates.find_line(rooms[room].lines, night) else return cell
  terms = rooms[room].lines[at].rate.terms
  if terms.min_stay > 1 { cell.add(" min {terms.min_stay}") }
  if terms.is_contracted { cell.add(" contract") }
  cell
}

fn price_text(price: Money?) -> Text {
  if price is some(amount) { amount.text() } else { "-" }
}
