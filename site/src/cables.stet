// What each cable can carry. A snipped one carries nothing until it has grown back.
import ./tree { Cable, Route, cable_count }

// A cable carries this many packets in a beat, counting both directions together.
pub const capacity = 12
pub const regrowth_beats = 40

pub type Regrowth = Int where 0 <= it <= regrowth_beats

// Each cable has the number of beats until it's whole again.
pub type Cables { pub readonly regrowth: List<Regrowth> } where regrowth.size == cable_count

pub fn Cables.new() -> Cables { Cables { regrowth: List.filled(cable_count, 0) } }

pub fn Cables.is_cut(self, cable: Cable) -> Bool { @regrowth[cable] > 0 }

pub fn Cables.limit(self, cable: Cable) -> Size {
  if @is_cut(cable) { 0 } else { capacity }
}

pub fn Cables.is_open(self, route: Route) -> Bool {
  claim result == every hop in 0..route.length() { not @is_cut(route.cable(hop)) }

  for hop in 0..route.length() {
    if @is_cut(route.cable(hop)) { return false }
  }

  true
}

pub fn Cables.snip(edit self, cable: Cable) { @regrowth[cable] = regrowth_beats }

pub fn Cables.mend(edit self, cable: Cable) { @regrowth[cable] = 0 }

pub fn Cables.grow(edit self) {
  for edit beats in @regrowth {
    if beats > 0 { beats -= 1 }
  }
}
