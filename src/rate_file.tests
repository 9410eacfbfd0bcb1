import ./helpers { hotel, night_of }

fn prices_on(text: Str, date: Str) -> List<money.Money?> {
  rooms = parse(text)
  List.filled_by(rooms.size, room => rates.find_price(rooms, room, night_of(date)))
}

test "later lines override earlier ones, and links follow them" {
  expect prices_on(hotel, "2027-07-01") == [100, 80, 72]
  expect prices_on(hotel, "2027-07-02") == [120, 100, 90]
  expect prices_on(hotel, "2027-07-10") == [95, 75, 67.50]
}

test "a night has no price without a line, without a base, or below zero" {
  expect prices_on(hotel, "2027-09-01") == [none, none, none]
  expect prices_on(hotel.replace("-20", "-101"), "2027-07-01") == [100, none, none]
}

test "every part of a line is read" {
  rooms = parse(
    "\u{FEFF}room a floor 1\r\n# b\r\nroom b floor 2.5\r\n"
      + "\t2027-07-02 fri 70 instead of a -5% contract min 3 #  fête # 2 \r\n"
  )
  expect rooms[1].floor == 2.50
  expect rooms[1].lines[0].rate == Rate {
    price: :held(70, Link { base: 0, offset: :percent(-5) }),
    terms: Terms { is_contracted: true, min_stay: 3, comment: "fête # 2", heading: 1 },
  }
}

test "a mistake is reported with its line" {
  (line, expected) = each(
    ("room c", Mistake.bad_room),
    ("room c floor -1", Mistake.bad_room),
    ("room sun floor 1", Mistake.bad_name),
    ("room 101 floor 1", Mistake.bad_name),
    ("room a floor 1", Mistake.repeated_room),
    ("2027-02-30 100", Mistake.bad_dates),
    ("2027-07-02", Mistake.bad_price),
    ("2027-07-02 fri 1.234", Mistake.bad_price),
    ("2027-07-02 70 instead of", Mistake.bad_price),
    ("2027-07-02 friday 100", Mistake.unknown_base),
    ("2027-07-02 b +1", Mistake.unknown_base),
    ("2027-07-02 a 20", Mistake.bad_offset),
    ("2027-07-02 100 min 0", Mistake.bad_min_stay),
    ("2027-07-02 100 contarct", Mistake.extra_word),
    ("2027-07-02 100 min 2 min 3", Mistake.extra_word),
  )
  _ = parse("room a floor 1\nroom b floor 1\n{line}") catch e {
    expect e == InvalidLine { number: 3, mistake: expected }
    return
  }

  panic("the line was accepted")
}

expect parse("2027-07-02 100") fails InvalidLine { number: 1, mistake: :no_room }

test "however its lines end, a file is read whole or refused" (choices: [u8; 11]) {
  endings: [Str] = ["\n", "\n", "\r\n", "\r\n", "\r"]
  var text = "", has_bare_cr = false
  for at, line in hotel.lines() {
    ending = endings[Int(choices[at]) % endings.size]
    if ending == "\r" { has_bare_cr = true }
    text.add("{line}{ending}")
  }

  rooms = parse(text) catch InvalidLine(_) {
    expect has_bare_cr
    return
  }

  expect rates_in(rooms) == rates_in(parse(hotel))
}

fn rates_in(rooms: [Room]) -> List<List<Rate>> {
  rooms.map(room => room.lines.map(line => line.rate))
}

test "a damaged file is read or refused, without a crash" (position: u16, byte: u8?) {
  var damaged = copy hotel.bytes
  at = Int(position) % damaged.size
  if byte is some(other) { damaged[at] = other } else { damaged.truncate(at) }
  _ = prices_on(damaged.utf8_lossy(), "2027-07-02") catch InvalidLine(_) { return }
}
