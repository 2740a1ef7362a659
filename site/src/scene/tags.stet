// Where the elephants' name tags go. Each is as near its elephant as it can be without covering
// anything else that's read.
import shading { Vec2, vec2 }
import ../notebook { Row }
import ../tree
import ./animals { Animals }
import ./figures { Figure }
import ./stage { Plot, Stage }

// `is_astray` says that it has had to move well away from its elephant.
pub data NameTag { key id: Int, name: Text, plot: Plot, is_astray: Bool, is_cramped: Bool }

// In pixels.
pub fn font_size(stage: Stage) -> F32 {
  if stage.window.x < 820 or stage.window.y < 520 { 9 } else { 11 }
}

// Older elephants choose their plots first, and a carried one last, so that it shoves no others.
pub fn lay_out(rows: [Row], animals: Animals, carried: Int?, stage: Stage) -> List<NameTag> {
  var taken = List.filled_by(tree.rack_count, rack => stage.premises(rack))
  if carried is not none {
    for trunk in 0..tree.trunk_count { taken.push(stage.sign(trunk)) }
  }

  var placed = List<NameTag>()
  for row in rows.sorted_by(row => (row.id == carried, row.id)) {
    wanted = home(row.name, animals.all[row.id].figure, stage)
    plot = clear_of(taken, wanted, stage)
    is_astray = (plot.center - wanted.center).length() > wanted.size.y / 2
    taken.push(plot)
    placed.push(NameTag {
      id: row.id,
      name: row.name,
      plot,
      is_astray,
      is_cramped: row.is_cramped(),
    })
  }

  placed
}

// Just over its elephant.
fn home(name: Str, figure: Figure, stage: Stage) -> Plot {
  size = vec2(F32(name.size) * 0.56 + 1.3, 1.45) * stage.pixels(font_size(stage))
  above = figure.center() - vec2(0, figure.size + 1 + size.y / 2)
  Plot { center: above.max(size / 2).min(stage.size - size / 2), size }
}

// The nearest plot to `wanted` that's clear of the `taken` ones, straight up, down or sideways.
fn clear_of(taken: [Plot], wanted: Plot, stage: Stage) -> Plot {
  if not taken.any(other => other.overlaps(wanted)) { return wanted }
  var free = List<Plot>()
  for other in taken {
    reach = (other.size + wanted.size) / 2 + stage.pixels(1)
    for edge in [other.center - reach, other.center + reach] {
      for center in [vec2(wanted.center.x, edge.y), vec2(edge.x, wanted.center.y)] {
        plot = Plot { ..wanted, center }
        if not taken.any(rival => rival.overlaps(plot)) { free.push(plot) }
      }
    }
  }

  free.min_by(plot => (is_off_stage(plot, stage), detour(plot.center - wanted.center)))
    else panic("even the plot above all the others is taken")
}

fn is_off_stage(plot: Plot, stage: Stage) -> Bool {
  beyond = (plot.center - stage.size / 2).abs() - (stage.size - plot.size) / 2
  max(beyond.x, beyond.y) > 0.01
}

// Going down counts double, since a tag would then cover its own elephant.
fn detour(shift: Vec2) -> F32 {
  shift.length() * (if shift.y > 0 { 2 } else { 1 })
}
