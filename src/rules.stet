// The rules that users rely on. patch.apply is proved to keep them for every room and night.
import ./money { Money, Offset, Step, max_cents }
import ./nights { Night }
import ./pricing { Change, NewTerms }
import ./rates { Layer, Link, Price, Rate, Room, Terms, contract_on, price_of, price_on, rate_on }
import ./tidy

// Whether the rules hold on every night, in each room that `after` has so far.
pub spec fn are_kept(before: [Room], after: [Room], change: Change) -> Bool {
  every room in 0..after.size {
    every night: Night {
      allow_rate(before, after[..room], change, night, rate_on(after[room].lines, night))
        and allow_contract(before, after[..room], night, contract_on(after[room].lines, night))
    }
  }
}

// Whether a change may leave one room with `new_rate` on a night. `before` is every room as it was,
// and `above` is the rooms above this one as they are afterward.
pub spec fn allow_rate(
  before: [Room],
  above: [Room],
  change: Change,
  night: Night,
  new_rate: Rate?,
) -> Bool {
  room = before.get(above.size) else return false
  was = price_on(before, above.size, night)
  now = price_of(new_rate, above, night)
  is_requested = above.size == change.room and change.has(night)

  // A night with no line doesn't get one, and can't have been requested.
  rate = rate_on(room.lines, night) else return new_rate is none and not is_requested

  // A minimum stay and a comment only change where that was asked for, and never under a contract.
  terms = new_rate?.terms else return false
  if change.has(night)
      and is_reached(before, change, above.size, night)
      and not rate.terms.is_contracted {
    if not are_as_asked(rate.terms, terms, change.terms) { return false }
  } else if terms != rate.terms {
    return false
  }

  // A night outside the request keeps its price, and the way that it's priced. So does any room
  // above the requested one, since it can't be priced from that.
  if not change.has(night) or above.size < change.room { return now == was and new_rate == rate }

  // `keep` leaves every price, link and exception as it is, in every room.
  if change.price is :kept and (now != was or new_rate?.price != rate.price) { return false }

  // A contracted rate never moves, and keeps any link.
  if rate.terms.is_contracted {
    return now == was and new_rate?.price.link() == rate.price.link()
  }

  // No changed rate is below its floor.
  if now != was and not (now is some(amount) and amount >= room.floor) { return false }

  // A requested night gets the price that was asked for, or follows its new link as far as the
  // floor. Either is rounded to the step.
  step = change.step
  if is_requested {
    return match change.price {
      :exactly(amount) => now?.units == step.nearest(amount.units)
      :moved(offset) =>
        was is some(from) and now is some(to) and to.units == step.nearest(offset.applied_to(from))
      :linked(name, offset) => link_to(before, above.size, name, offset) is some(link)
        and new_rate is some(linked)
        and follows(linked.price, link, price_on(above, link.base, night), was, room.floor, step)
        and now is not none
      :kept => true
    }
  }

  // Another room only moves if its base does. It keeps its link, and follows as far as the floor.
  link = rate.price.link() else return new_rate == rate and now == was
  kept = new_rate else return false
  if kept.price.link() != link { return false }
  base = price_on(above, link.base, night) else return now == was
  if base == price_on(before, link.base, night) { return now == was }
  follows(kept.price, link, base, was, room.floor, step)
    and now?.units == linked_cents(link.offset, base, was, room.floor, step)
}

// Whether a change may leave one room with the contract `now` on a night, blacked out or not.
pub spec fn allow_contract(before: [Room], above: [Room], night: Night, now: Rate?) -> Bool {
  room = before.get(above.size) else return false
  was = contract_on(room.lines, night)

  // It stays as it's written if it has no price to keep, or no base that has moved.
  agreed = price_of(was, before[..above.size], night) else return now == was
  link = was?.price.link() else return now == was
  if price_on(above, link.base, night) == price_on(before, link.base, night) { return now == was }

  // Otherwise it has an exception just where its link no longer gives that price.
  is_given = price_of(Rate { price: :linked(link), terms: Terms {} }, above, night) == agreed
  now?.terms == was?.terms
    and now?.price == if is_given { Price.linked(link) } else { Price.held(agreed, link) }
}

// Whether the rules allow a night's new ordinary rate, which is none to leave it alone. A night
// whose rate is contracted never gets one.
pub spec fn allow_ordinary(
  before: [Room],
  above: [Room],
  change: Change,
  night: Night,
  decision: Rate?,
) -> Bool {
  room = before.get(above.size) else return false
  was = rate_on(room.lines, night)
  if was?.terms.is_contracted == true { return decision is none }
  allow_rate(before, above, change, night, decision else was)
}

// Whether the rules allow both decisions for a night. If its rate is contracted, keeping the
// contract has to be enough.
pub spec fn allow_decisions(
  before: [Room],
  above: [Room],
  change: Change,
  night: Night,
  ordinary: Rate?,
  contract: Rate?,
) -> Bool {
  room = before.get(above.size) else return false
  allow_ordinary(before, above, change, night, ordinary)
    and allow_contract(before, above, night, contract else contract_on(room.lines, night))
    and if rate_on(room.lines, night)?.terms.is_contracted == true {
      every now: Rate? {
        if allow_contract(before, above, night, now) {
          allow_rate(before, above, change, night, now)
        }
      }
    }
}

pub spec fn is_reached(rooms: [Room], change: Change, room: Int, night: Night) -> Bool {
  room == change.room
    or (change.terms.with_followers and is_follower(rooms, room, change.room, night))
}

// Whether a room is priced from `leader` on a night, by links whose bases aren't contracted.
spec fn is_follower(rooms: [Room], room: Int, leader: Int, night: Night) -> Bool {
  decreases room
  claim if result { leader < room }

  found = rooms.get(room) else return false
  link = rate_on(found.lines, night)?.price.link() else return false
  link.base < room
    and rate_on(rooms[link.base].lines, night) is some(base)
    and not base.terms.is_contracted
    and (link.base == leader or is_follower(rooms, link.base, leader, night))
}

spec fn are_as_asked(was: Terms, now: Terms, asked: NewTerms) -> Bool {
  now.min_stay == (asked.min_stay else was.min_stay)
    and now.comment == (asked.comment else was.comment)
    and now.is_contracted == was.is_contracted
    and now.heading == was.heading
}

// A room can only be linked to one that's above it.
spec fn link_to(rooms: [Room], room: Size, name: Str, offset: Offset) -> Link? {
  Link { base: try rooms.first_items(room).find_where(each => each.name == name), offset }
}

// A link needs a base with a price. It only gets an exception if the step or the floor changes what
// it gives.
spec fn follows(
  price: Price,
  link: Link,
  base: Money?,
  was: Money?,
  floor: Money,
  step: Step,
) -> Bool {
  from = base else return false
  cents = linked_cents(link.offset, from, was, floor, step)
  if cents == link.offset.applied_to(from) {
    price == :linked(link)
  } else {
    price is :held(amount, kept) and amount.units == cents and kept == link
  }
}

// A linked price is rounded. If that would move it below the floor, it stops at the last multiple.
spec fn linked_cents(offset: Offset, base: Money, was: Money?, floor: Money, step: Step) -> Int {
  cents = step.nearest(offset.applied_to(base))
  if cents >= floor.units or was?.units == cents { cents } else { step.at_least(floor) }
}

// Whether some room has a reason to refuse the change, once those above it have kept the rules.
pub spec fn may_refuse(before: [Room], change: Change) -> Bool {
  any above: List<Room> {
    are_kept(before, above, change) and room_may_refuse(before, above, change)
  }
}

pub spec fn room_may_refuse(before: [Room], above: [Room], change: Change) -> Bool {
  any night: Night {
    change.has(night) and room_may_refuse_on(before, above, change, night)
  }
}

// The requested room may refuse a night that it can't price, or a new price that's out of range.
// A room that follows never refuses over its floor, or over a contract that has a price.
pub spec fn room_may_refuse_on(
  before: [Room],
  above: [Room],
  change: Change,
  night: Night,
) -> Bool {
  room = before.get(above.size) else return false
  rate = rate_on(room.lines, night) else return above.size == change.room
  was = price_on(before, above.size, night)
  if above.size == change.room {
    if rate.terms.is_contracted or change.price is :kept { return false }
    if change.price is :linked(name, offset) {
      asked = link_to(before, above.size, name, offset) else return true
      from = price_on(above, asked.base, night) else return true
      return linked_cents(offset, from, was, room.floor, change.step) > max_cents
    }

    cents = asked_cents(change.price, was, change.step) else return true
    return was?.units != cents and not (room.floor.units <= cents <= max_cents)
  }

  link = rate.price.link() else return false
  base = price_on(above, link.base, night) else return false
  if base == price_on(before, link.base, night) { return false }
  if rate.terms.is_contracted { return was is none }
  linked_cents(link.offset, base, was, room.floor, change.step) > max_cents
}

// Whether a night's rate is a contract that has no price to keep, and whose base has moved.
pub spec fn moves_unpriced_contract(before: [Room], above: [Room], night: Night) -> Bool {
  room = before.get(above.size) else return false
  rate = rate_on(room.lines, night) else return false
  link = rate.price.link() else return false
  rate.terms.is_contracted
    and price_on(before, above.size, night) is none
    and price_on(above, link.base, night) is some(base)
    and base != price_on(before, link.base, night)
}

spec fn asked_cents(price: pricing.NewPrice, was: Money?, step: Step) -> Int? {
  match price {
    :exactly(amount) => step.nearest(amount.units)
    :moved(offset) => step.nearest(offset.applied_to(try was))
    :linked(_, _) | :kept => none
  }
}

// Whether each room that `after` has so far is tidy.
pub spec fn are_tidy(before: [Room], after: [Room]) -> Bool {
  after.size <= before.size and every room in 0..after.size { is_tidy(before[room], after[room]) }
}

// A room keeps its name and its floor. If its lines changed, none is left to remove or join.
pub spec fn is_tidy(was: Room, now: Room) -> Bool {
  now.name == was.name
    and now.floor == was.floor
    and rates.edits_are_marked(now.lines, was.lines)
    and (now.lines == was.lines or tidy.is_done(now.lines, was.lines))
}

pub proof fn keeping_contract_is_enough(
  before: [Room],
  above: [Room],
  change: Change,
  night: Night,
) {
  require above.size < before.size and are_kept(before, above, change) and change.has(night)
  require not moves_unpriced_contract(before, above, night)
  claim if rate_on(before[above.size].lines, night)?.terms.is_contracted == true {
    every now: Rate? {
      if allow_contract(before, above, night, now) { allow_rate(before, above, change, night, now) }
    }
  }

  rates.contracted_rate_is_contract(before[above.size].lines)
}

// The harm that a change must never do, whatever the rules above say.
pub proof fn do_no_harm(before: [Room], after: [Room], change: Change, room: Size, night: Night) {
  require room < after.size and after.size == before.size and are_kept(before, after, change)

  spec was = rate_on(before[room].lines, night)
  spec now = rate_on(after[room].lines, night)
  spec price = price_on(after, room, night)
  spec has_moved = price != price_on(before, room, night)

  // No contract is broken, lost or made up, and nothing happens on another night.
  claim now?.terms.is_contracted == was?.terms.is_contracted
  claim if was?.terms.is_contracted == true or not change.has(night) {
    not has_moved and now?.terms == was?.terms
  }

  // Deleting a blackout would bring back the same contract as before, at any price that it had.
  spec contract = contract_on(before[room].lines, night)
  spec kept = contract_on(after[room].lines, night)
  claim kept?.terms == contract?.terms and kept?.price.link() == contract?.price.link()
  claim if price_of(contract, before[..room], night) is some(agreed) {
    price_of(kept, after[..room], night) == agreed
  }

  // No night is taken off sale or sold too cheaply, and `keep` moves no price.
  claim if has_moved {
    change.price is not :kept and price is some(amount) and amount >= before[room].floor
  }

  // No price moves to an amount that can't be advertised, whatever the room's floor.
  claim if has_moved {
    price is some(amount) and amount.units % change.step.cents == 0
  }

  // No night gets a minimum stay or a comment that wasn't asked for.
  claim now?.terms.min_stay == was?.terms.min_stay or now?.terms.min_stay == change.terms.min_stay
  claim now?.terms.comment == was?.terms.comment or now?.terms.comment == change.terms.comment

  // Another room never loses its link, and only takes new terms by way of one, with --followers.
  claim if room != change.room { now?.price.link() == was?.price.link() }
  claim if room != change.room and now?.terms != was?.terms {
    change.terms.with_followers and was?.price.link() is not none
  }
}

// The rules don't look at where a line came from, so they survive being saved and read back.
pub proof fn kept_by_same_rooms(before: [Room], after: [Room], saved: [Room], change: Change) {
  require are_kept(before, after, change) and rates.say_the_same(saved, after)
  claim are_kept(before, saved, change)

  prove every room in 0..saved.size {
    every night: Night {
      allow_rate(before, saved[..room], change, night, rate_on(saved[room].lines, night))
        and allow_contract(before, saved[..room], night, contract_on(saved[room].lines, night))
    }
  } by {
    rates.same_rooms_give_same_rates(saved, after, night)
    same_rooms_allow_the_same(
      before,
      saved[..room],
      after[..room],
      change,
      night,
      rate_on(after[room].lines, night),
      contract_on(after[room].lines, night),
    )
  }
}

proof fn same_rooms_allow_the_same(
  before: [Room],
  one: [Room],
  other: [Room],
  change: Change,
  night: Night,
  rate: Rate?,
  contract: Rate?,
) {
  require rates.say_the_same(one, other)
  claim allow_rate(before, one, change, night, rate)
    == allow_rate(before, other, change, night, rate)
  claim allow_contract(before, one, night, contract)
    == allow_contract(before, other, night, contract)

  rates.same_rooms_give_same_rates(one, other, night)
  prove every base in 0..one.size { price_on(one, base, night) == price_on(other, base, night) }
}
