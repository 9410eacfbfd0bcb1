// Decides what a change does to one room's rate on one night. It doesn't edit any lines.
import ./meaning
import ./money { Money, Offset, Step }
import ./nights { Night, Nights }
import ./rate_file
import ./rates { Link, Price, Rate, Room, Terms, price_on }
import ./rules

pub type NewPrice = exactly(Money) | moved(Offset) | linked(base: Text, offset: Offset) | kept

pub NewPrice is Shown {
  fn text(self) -> Text {
    match self {
      :exactly(amount) => money.short(amount)
      :moved(offset) => "{offset}"
      :linked(base, offset) => "{base} {offset}"
      :kept => "keep"
    }
  }
}

pub NewPrice is FromText {
  misfit = "must be a price such as 180 or 99.50, a change such as +20 or -15%, a link such as 'double -20', or keep"

  fn read(text: Str) -> NewPrice? {
    claim if result is some(:exactly(amount)) { meaning.hundredths(text) == amount.units }
    claim if result is some(:moved(offset)) { meaning.is_offset(text, offset) }
    claim if result is some(:linked(base, offset)) { meaning.is_link(text, base, offset) }
    claim (result == :kept) == (text == "keep")

    if text == "keep" { return :kept }
    if text.words().list() is [base, offset] and rate_file.is_name(base) {
      return :linked(base, try Offset.read(offset))
    }

    if money.read(text) is some(amount) { :exactly(amount) } else { :moved(try Offset.read(text)) }
  }
}

// A part that's none is left as it is on each night.
pub data NewTerms { min_stay: Int? = none, comment: Text? = none, with_followers: Bool = false }

fn NewTerms.applied_to(self, terms: Terms) -> Terms {
  Terms { ..terms, min_stay: @min_stay else terms.min_stay, comment: @comment else terms.comment }
}

// The sets of nights may overlap. A night is still changed only once.
pub data Change {
  room: Size,
  nights: List<Nights>,
  price: NewPrice,
  step: Step = money.one_cent,
  terms: NewTerms = NewTerms {},
}

pub spec fn Change.has(self, night: Night) -> Bool {
  any each in @nights { each.has(night) }
}

// Lists each night once, in order.
pub fn Change.night_list(self) -> List<Night> {
  claim every night: Night { result.has(night) == @has(night) }

  var found = Set<Night>()
  for done, each in @nights {
    invariant every night: Night {
      found.has(night) == any earlier in @nights[..done] { earlier.has(night) }
    }

    each.add_to(edit found)
  }

  found.keys().sorted()
}

// Whether this is the requested room, or one that its terms are passed on to that night.
pub fn Change.reaches(self, rooms: [Room], room: Size, night: Night) -> Bool {
  claim result == rules.is_reached(rooms, self, room, night)

  if room == @room { return true }
  if not @terms.with_followers { return false }
  rate = rates.find_rate(rooms[room].lines, night) else return false
  link = rate.price.link() else return false
  base = rates.find_rate(rooms[..room][link.base].lines, night) else return false
  not base.terms.is_contracted and @reaches(rooms, link.base, night)
}

pub type Reason =
  | no_price
  | below_floor(cents: Int)
  | too_large
  | base_not_above(Text)
  | base_has_no_price(Text)

// Returns the room's new rate on a night of the change, or none if it stays as it's written or is
// contracted. `before` is every room as it was, and `above` is those above it, already changed.
pub fn decide_ordinary(before: [Room], above: [Room], change: Change, night: Night) -> Rate? {
  proved require every room in 0..above.size {
    if room < change.room or change.price is :kept {
      price_on(above, room, night) == price_on(before, room, night)
    }
  }

  claim if succeeds and change.has(night) {
    rules.allow_ordinary(before, above, change, night, result)
  }

  claim if fails { rules.room_may_refuse_on(before, above, change, night) }

  room = above.size
  rate = rates.find_rate(before[room].lines, night) else {
    if room == change.room { fail Reason.no_price }
    return none
  }

  if rate.terms.is_contracted { return none }
  price = new_price(before, above, change, night, rate) else rate.price
  takes_terms = change.reaches(before, room, night)
  if price == rate.price and not takes_terms { return none }
  wanted = Rate {
    price,
    terms: if takes_terms { change.terms.applied_to(rate.terms) } else { rate.terms },
  }

  if wanted == rate { none } else { wanted }
}

// Returns the room's contract on a night, blacked out or not, if it has to be written another way.
pub fn decide_contract(before: [Room], above: [Room], night: Night) -> Rate? {
  claim if succeeds {
    was = rates.contract_on(before[above.size].lines, night)
    rules.allow_contract(before, above, night, result else was)
  }

  claim fails == rules.moves_unpriced_contract(before, above, night)

  lines = before[above.size].lines
  contract = try rates.find_rate(lines, night, :contracts)
  link = try contract.price.link()
  base = try moved_base(before, above, link, night)
  agreed = rates.find_price(before, above.size, night, :contracts) else {
    // No exception can keep a missing price missing. Beneath a blackout, that does no harm.
    if rates.find_rate(lines, night) == contract { fail Reason.no_price }
    return none
  }

  price = contracted_price(link, base, agreed)
  if price == contract.price { none } else { Rate { ..contract, price } }
}

// Returns the new price of a link's base, or none if it hasn't moved.
fn moved_base(before: [Room], above: [Room], link: Link, night: Night) -> Money? {
  now = rates.find_price(above, link.base, night)
  if now == rates.find_price(before, link.base, night) { return none }
  now else panic("a change never takes a night's price away")
}

// Returns none if the change leaves the price of this ordinary rate alone.
fn new_price(before: [Room], above: [Room], change: Change, night: Night, rate: Rate) -> Price? {
  room = above.size
  if room == change.room {
    return requested_price(before, room, night, change.price, change.step)
  }

  link = try rate.price.link()
  base = try moved_base(before, above, link, night)
  was = rates.find_price(before, room, night)
  following_price(link, base, was, before[room].floor, change.step)
}

fn requested_price(rooms: [Room], room: Size, night: Night, asked: NewPrice, step: Step) -> Price? {
  was = rates.find_price(rooms, room, night)
  floor = rooms[room].floor
  match asked {
    :exactly(amount) => fixed_price(step.nearest(amount.units), was, floor)
    :moved(offset) => {
      cents = offset.applied_to(was else fail Reason.no_price)
      fixed_price(step.nearest(cents), was, floor)
    }
    :linked(name, offset) => {
      base =
        rooms[..room].find_where(each => each.name == name) else fail Reason.base_not_above(name)
      base_price = rates.find_price(rooms, base, night) else fail Reason.base_has_no_price(name)
      following_price(Link { base, offset }, base_price, was, floor, step)
    }
    :kept => none
  }
}

fn fixed_price(cents: Int, was: Money?, floor: Money) -> Price? {
  if was is some(amount) and amount.units == cents { return none }
  if cents < floor.units { fail Reason.below_floor(cents) }
  :fixed(money.from_cents(cents) else fail Reason.too_large)
}

fn contracted_price(link: Link, base: Money, agreed: Money) -> Price {
  if link.offset.applied_to(base) == agreed.units { :linked(link) } else { :held(agreed, link) }
}

fn following_price(link: Link, base: Money, was: Money?, floor: Money, step: Step) -> Price {
  given = link.offset.applied_to(base)
  rounded = step.nearest(given)

  // Rounding can leave a price where it was, and the floor only applies to one that moves.
  stays = was is some(amount) and amount.units == rounded
  cents = if stays or rounded >= floor.units { rounded } else { step.at_least(floor) }
  price = money.from_cents(cents) else fail Reason.too_large
  if cents == given { :linked(link) } else { :held(price, link) }
}
