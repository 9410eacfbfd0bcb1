// Applies a change to every room.
import ./money { Money }
import ./nights { Night }
import ./pricing { Change }
import ./rates { Rate, Room, rate_on }
import ./rules
import ./split
import ./tidy

pub data Refusal { room: Text, floor: Money, night: Night, reason: pricing.Reason }

pub fn apply(before: [Room], change: Change) -> List<Room> {
  claim if succeeds {
    result.size == before.size and rules.hold_everywhere(before, result, change)
  }

  claim if succeeds { rules.are_tidy(before, result) }
  claim if fails { rules.may_refuse(before, change) }

  // A room's base is above it, and so is finished first.
  var after = List<Room>()
  while after.size < before.size {
    // The rules for a room only look at the rooms above it, so adding one can't break them.
    invariant after.size <= before.size and rules.hold_everywhere(before, after, change)

    after.push(next_room(before, after, change))
  }

  after
}

// Returns the first room that isn't in `above`, changed.
fn next_room(before: [Room], above: [Room], change: Change) -> Room {
  proved require above.size < before.size and rules.hold_everywhere(before, above, change)
  claim if succeeds {
    every night: Night {
      rules.hold(before, above, change, night, rate_on(result.lines, night))
    }
  }

  claim if succeeds { rules.is_tidy(before[above.size], result) }
  claim if fails { rules.room_may_refuse(before, above, change) }

  var room = copy before[above.size]
  wanted = wanted_rates(before, above, change)
  if wanted.is_empty() { return room }
  split.reprice(edit room.lines, wanted, change.nights)
  tidy.after_edit(edit room.lines, before[above.size].lines)
  room
}

fn wanted_rates(before: [Room], above: [Room], change: Change) -> split.Wanted {
  proved require above.size < before.size and rules.hold_everywhere(before, above, change)
  spec lines = before[above.size].lines
  claim if succeeds {
    every night: Night {
      if change.has(night) {
        rules.hold(
          before,
          above,
          change,
          night,
          result.get(night)?.value else rate_on(lines, night),
        )
      } else {
        not result.has(night)
      }
    }
  }

  claim if fails { rules.room_may_refuse(before, above, change) }

  room = before[above.size]
  var wanted = split.Wanted()
  var latest: Frozen<Rate>? = none
  listed = change.night_list()
  for done, night in listed {
    invariant every each: Night {
      if listed[..done].has(each) {
        rules.hold(before, above, change, each, wanted.get(each)?.value else rate_on(lines, each))
      } else {
        not wanted.has(each)
      }
    }

    decision = pricing.decide(before, above, change, night) catch reason {
      fail Refusal { room: room.name, floor: room.floor, night, reason }
    }

    rate = decision else continue
    stored = if latest is some(same) and same.value == rate { same } else { Frozen.of(rate) }
    wanted[night] = stored
    latest = stored
  }

  wanted
}
