// Plans one join of two lines, if it would leave every night its rate and contract.
import ./join_ways { Join }
import ./nights { Night, Nights }
import ./rates { Layer, Line }

// The line at `kept` is to have these nights, and the one at `moved` is to go.
pub data Plan { kept: Size, moved: Size, nights: Nights }

pub spec fn Plan.keeps_rates(self, lines: [Line]) -> Bool {
  @kept < lines.size
    and @moved < lines.size
    and rates.same_rates(
      lines.with_item_at(@kept, lines[@kept].moved_to(@nights)).without(@moved),
      lines,
    )
}

pub fn Plan.carry_out(self, edit lines: List<Line>) {
  lines[@kept] = lines[@kept].moved_to(@nights)
  _ = lines.remove(@moved)
}

// Whether one line in the place of `kept` can stand for both, and leave every night its rate.
pub spec fn can_join_at(lines: [Line], kept: Int, moved: Int, way: Join) -> Bool {
  0 <= kept < lines.size
    and 0 <= moved < lines.size
    and way.nights_of(lines, kept, moved) is some(both)
    and rates.same_rates(lines.with_item_at(kept, lines[kept].moved_to(both)).without(moved), lines)
}

pub fn plan_join_at(lines: [Line], kept: Size, moved: Size, way: Join) -> Plan? {
  proved require kept < lines.size and moved < lines.size and kept != moved
  proved require lines[kept].rate == lines[moved].rate
  claim if result is some(plan) { plan.keeps_rates(lines) }
  claim (result is not none) == can_join_at(lines, kept, moved, way)

  both = try way.find_nights(lines, kept, moved)
  spec joined = lines[kept].moved_to(both)
  prove every night: Night {
    every layer: Layer {
      (layer.rate_on(lines.with_item_at(kept, joined).without(moved), night)
          != layer.rate_on(lines, night))
        == move_changes_rate(lines, kept, moved, night, layer)
    }
  } by {
    rate_after_join(lines, kept, moved, joined, night, layer)
  }

  changes_a_night = rates.any_night(lines, lines[moved].nights.span, night => {
    move_changes_rate(lines, kept, moved, night, :all_lines)
      or move_changes_rate(lines, kept, moved, night, :contracts)
  })

  if changes_a_night { none } else { Plan { kept, moved, nights: both } }
}

// Whether a night of the moved line gets another rate, from passing a line between the two places.
fn move_changes_rate(lines: [Line], kept: Size, moved: Size, night: Night, layer: Layer) -> Bool {
  if not lines[moved].covers(night, layer) { return false }
  at = rates.find_line(lines, night, layer) else panic("the moved line has the night")
  if at != moved { return at < kept and lines[at].rate != lines[moved].rate }
  beneath = rates.find_line(lines[..moved], night, layer) else return false
  beneath > kept and lines[beneath].rate != lines[moved].rate
}

proof fn rate_after_join(
  lines: [Line],
  kept: Size,
  moved: Size,
  joined: Line,
  night: Night,
  layer: Layer,
) {
  require kept < lines.size and moved < lines.size and kept != moved
  require joined.rate == lines[kept].rate and joined.rate == lines[moved].rate
  require if lines[kept].covers(night, layer) or lines[moved].covers(night, layer) {
    joined.covers(night, layer)
  } else {
    not joined.covers(night, layer)
      or layer.rate_on(lines, night) == joined.rate
      or any at in kept + 1..lines.size { layer.is_in_force(lines, at, night) }
  }

  spec after = lines.with_item_at(kept, joined).without(moved)
  claim (layer.rate_on(after, night) != layer.rate_on(lines, night))
    == move_changes_rate(lines, kept, moved, night, layer)

  if lines.find_last_where(line => line.covers(night, layer)) is some(at) {
    rates.line_in_force_gives_rate(lines, at, night, layer)
  }

  if after.find_last_where(line => line.covers(night, layer)) is some(at) {
    rates.line_in_force_gives_rate(after, at, night, layer)
  }
}
