// Applies a change to every room.
import ./holes { reprice_without_holes }
import ./money { Money }
import ./nights { Night }
import ./pricing { Change }
import ./rates { Room, contract_on, rate_on }
import ./rules
import ./split { NewRates }

pub data Refusal { room: Text, floor: Money, night: Night, reason: pricing.Reason }

pub fn apply(before: [Room], change: Change) -> List<Room> {
  claim if succeeds {
    result.size == before.size and rules.are_kept(before, result, change)
  }

  claim if succeeds { rules.are_tidy(before, result) }
  claim if fails { rules.may_refuse(before, change) }

  // A room's base is above it, and so is finished first.
  var after = List<Room>()
  while after.size < before.size {
    // The rules for a room only look at the rooms above it, so adding one can't break them.
    invariant after.size <= before.size and rules.are_kept(before, after, change)

    after.push(next_room(before, after, change))
  }

  after
}

// Returns the first room that isn't in `above`, changed.
fn next_room(before: [Room], above: [Room], change: Change) -> Room {
  proved require above.size < before.size and rules.are_kept(before, above, change)
  claim if succeeds {
    every night: Night {
      rules.allow_rate(before, above, change, night, rate_on(result.lines, night))
        and rules.allow_contract(before, above, night, contract_on(result.lines, night))
    }
  }

  claim if succeeds { rules.is_tidy(before[above.size], result) }
  claim if fails { rules.room_may_refuse(before, above, change) }

  var room = copy before[above.size]
  proof rates.contracted_rate_is_contract(room.lines)
  new = new_rates(before, above, change)
  if new.ordinary.is_empty() and new.contracts.is_empty() { return room }
  room.lines = reprice_without_holes(before[above.size].lines, new, change.nights)
  room
}

// Both of a night's decisions are made before the next night's, so a refusal names the earliest.
fn new_rates(before: [Room], above: [Room], change: Change) -> NewRates {
  proved require above.size < before.size and rules.are_kept(before, above, change)
  claim if succeeds {
    every night: Night {
      is_right_on(result, before, above, change, night, change.has(night))
    }
  }

  claim if fails { rules.room_may_refuse(before, above, change) }

  room = before[above.size]

  // Most rooms have none, and this saves searching all of their lines for each night.
  has_contracts = room.lines.any(line => line.rate.terms.is_contracted)
  var new = NewRates { ordinary: split.Wanted(), contracts: split.Wanted() }
  listed = change.night_list()
  for done, night in listed {
    invariant every each: Night {
      is_right_on(new, before, above, change, each, listed[..done].has(each))
    }

    {
      if pricing.decide_ordinary(before, above, change, night) is some(rate) {
        split.add_wanted(edit new.ordinary, night, rate)
      }

      if has_contracts and pricing.decide_contract(before, above, night) is some(contract) {
        split.add_wanted(edit new.contracts, night, contract)
      }
    } catch reason {
      fail Refusal { room: room.name, floor: room.floor, night, reason }
    }

    prove has_contracts or contract_on(room.lines, night) is none
    proof rates.contracted_rate_is_contract(room.lines)
    proof rules.keeping_contract_is_enough(before, above, change, night)
  }

  new
}

// A night has what the rules allow once it's been decided, and nothing otherwise.
spec fn is_right_on(
  new: NewRates,
  before: [Room],
  above: [Room],
  change: Change,
  night: Night,
  is_decided: Bool,
) -> Bool {
  (ordinary, contract) = (new.ordinary.get(night)?.value, new.contracts.get(night)?.value)
  if is_decided {
    rules.allow_decisions(before, above, change, night, ordinary, contract)
  } else {
    ordinary is none and contract is none
  }
}
