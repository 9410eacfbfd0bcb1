// Applies a change to every room.
import ./holes { reprice_without_holes }
import ./money { Money }
import ./nights { Night }
import ./pricing { Change }
import ./rates { Layer, Rate, Room, contract_on, rate_on }
import ./rules
import ./split
import ./tidy

pub data Refusal { room: Text, floor: Money, night: Night, reason: pricing.Reason }

pub fn apply(before: [Room], change: Change) -> List<Room> {
  claim if succeeds {
    result.size == before.size and rules.are_kept(before, result, change)
  }

  claim if succeeds { rules.are_tidy(before, result) }
  claim if fails { rules.may_refuse(before, change) }

  // A room's base is above it, and so is finished first.
  var after = List<Room>()
  while after.size < before.size {
    // The rules for a room only look at the rooms above it, so adding one can't break them.
    invariant after.size <= before.size and rules.are_kept(before, after, change)

    after.push(next_room(before, after, change))
  }

  after
}

// Returns the first room that isn't in `above`, changed.
fn next_room(before: [Room], above: [Room], change: Change) -> Room {
  proved require above.size < before.size and rules.are_kept(before, above, change)
  claim if succeeds {
    every night: Night {
      rules.allow_rate(before, above, change, night, rate_on(result.lines, night))
        and rules.allow_contract(before, above, night, contract_on(result.lines, night))
    }
  }

  claim if succeeds { rules.is_tidy(before[above.size], result) }
  claim if fails { rules.room_may_refuse(before, above, change) }

  var room = copy before[above.size]
  proof rates.contracted_rate_is_contract(room.lines)
  ordinary = wanted_rates(before, above, change, :all_lines)
  contracts = wanted_rates(before, above, change, :contracts)
  if ordinary.is_empty() and contracts.is_empty() { return room }

  room.lines = reprice_without_holes(
    before[above.size].lines,
    split.NewRates { ordinary, contracts },
    change.nights,
  )
  room
}

fn wanted_rates(before: [Room], above: [Room], change: Change, layer: Layer) -> split.Wanted {
  proved require above.size < before.size and rules.are_kept(before, above, change)
  claim if succeeds {
    every night: Night {
      if change.has(night) {
        rules.allow(before, above, change, night, layer, result.get(night)?.value)
      } else {
        not result.has(night)
      }
    }
  }

  claim if fails { rules.room_may_refuse(before, above, change) }

  room = before[above.size]
  var wanted = split.Wanted()
  if layer is :contracts and room.lines.all(line => not line.rate.terms.is_contracted) {
    return wanted
  }

  var latest: Frozen<Rate>? = none
  listed = change.night_list()
  for done, night in listed {
    invariant every each: Night {
      if listed[..done].has(each) {
        rules.allow(before, above, change, each, layer, wanted.get(each)?.value)
      } else {
        not wanted.has(each)
      }
    }

    decision = match layer {
      :all_lines => pricing.decide(before, above, change, night) catch reason {
        fail Refusal { room: room.name, floor: room.floor, night, reason }
      }
      :contracts => pricing.decide_contract(before, above, night)
    }

    rate = decision else continue
    stored = if latest is some(same) and same.value == rate { same } else { Frozen.of(rate) }
    wanted[night] = stored
    latest = stored
  }

  wanted
}
