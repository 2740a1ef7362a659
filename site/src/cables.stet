// What each cable can carry. A snipped one carries nothing until it has grown back.
import ./tree { Cable, Route, cable_count }

// A cable carries this many packets in a beat, counting both directions together.
pub const capacity = 12
pub const regrowth_beats = 40

pub type Regrowth = Int where 0 <= it <= regrowth_beats

// Each cable has the number of beats until it's whole again.
pub type Cables { pub readonly regrowth: List<Regrowth> } where regrowth.size == cable_count

// What a cable may carry in a beat. The rules use this and not `limit`, so that a slip in the code
// can't change them too.
pub spec fn Cables.allowance(self, cable: Cable) -> Int {
  if @regrowth[cable] > 0 { 0 } else { capacity }
}

pub spec fn Cables.are_whole(self) -> Bool {
  every beats in @regrowth { beats == 0 }
}

// This cable now has `beats` to go until it's whole, and no other has changed.
pub spec fn changes_only(before: Cables, after: Cables, cable: Cable, beats: Int) -> Bool {
  every other in 0..cable_count {
    after.regrowth[other] == (if other == cable { beats } else { before.regrowth[other] })
  }
}

// Each snipped cable is one beat nearer to being whole, and the others still are.
pub spec fn is_a_beat_older(before: Cables, after: Cables) -> Bool {
  every cable in 0..cable_count { after.regrowth[cable] == max(before.regrowth[cable] - 1, 0) }
}

pub fn Cables.new() -> Cables {
  claim result.are_whole()

  Cables { regrowth: List.filled(cable_count, 0) }
}

pub fn Cables.is_cut(self, cable: Cable) -> Bool { @regrowth[cable] > 0 }

pub fn Cables.limit(self, cable: Cable) -> Size {
  if @is_cut(cable) { 0 } else { capacity }
}

pub fn Cables.is_open(self, route: Route) -> Bool {
  claim result == every hop in 0..route.length() { @regrowth[route.cable(hop)] == 0 }

  for hop in 0..route.length() {
    if @is_cut(route.cable(hop)) { return false }
  }

  true
}

// This cable of the route is snipped, and none that's nearer the sender is.
pub spec fn Cables.is_first_cut(self, cable: Cable, route: Route) -> Bool {
  @regrowth[cable] > 0 and any hop in 0..route.length() {
    route.cable(hop) == cable and every earlier in 0..hop { @regrowth[route.cable(earlier)] == 0 }
  }
}

pub fn Cables.first_cut(self, route: Route) -> Cable? {
  claim if result is some(cable) { @is_first_cut(cable, route) } else { @is_open(route) }

  for hop in 0..route.length() {
    if @is_cut(route.cable(hop)) { return route.cable(hop) }
  }

  none
}

pub fn Cables.snip(edit self, cable: Cable) {
  claim changes_only(old self, self, cable, regrowth_beats)

  @regrowth[cable] = regrowth_beats
}

pub fn Cables.mend(edit self, cable: Cable) {
  claim changes_only(old self, self, cable, 0)

  @regrowth[cable] = 0
}

pub fn Cables.grow(edit self) {
  claim is_a_beat_older(old self, self)

  for edit beats in @regrowth {
    if beats > 0 { beats -= 1 }
  }
}
