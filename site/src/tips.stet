// What the page says about the thing under the pointer, or the keyboard's marker.
import ./cables { capacity }
import ./data_center { DataCenter }
import ./demand
import ./hand { Hand, Target }
import ./jobs { Job }
import ./marker { Marker }
import ./names
import ./network { Network }
import ./notebook { Row }
import ./packets
import ./signs
import ./tree { Cable, Rack, Trunk }
import ./world { World }

pub data Tip { title: Text, facts: Text, hint: Text = "" }

// As a screen reader is told it.
pub fn Tip.sentences(self) -> Text { "{@title}. {@facts} {@hint}" }

pub fn of(hand: Hand, world: World) -> Tip? {
  if hand.grip is :slashing | :dragging_card | :linking(_) { return none }
  at_rack = "Click to run {hand.job.title} here, or drag to another rack to send an elephant."
  about(try hand.target(world), world, Gestures {
    press: "Click",
    pick_up: "Drag",
    drop: "Let go",
    at_rack,
  })
}

pub fn of_marker(marker: Marker, job: Job, world: World) -> Tip? {
  target = try marker.target(world)
  at_rack = match marker.mode(world) {
    :empty_handed(_) => "Your elephant has arrived. Press Enter to let go."
    :sending(from, to) if from == to =>
      "Press Left or Right to choose where the elephant goes, or Escape to cancel."
    :sending(from, _) =>
      "Press Enter to send the elephant here from {names.of_rack(from)}, or Escape to cancel."
    else => "Press Enter to run {job.title} here, or E to start an elephant."
  }

  enter = "Press Enter"
  about(target, world, Gestures { press: enter, pick_up: enter, drop: enter, at_rack })
}

// What the hints say to do. `press` is for a branch, and `at_rack` is the whole hint for a rack.
data Gestures { press: Str, pick_up: Str, drop: Str, at_rack: Str }

fn about(target: Target, world: World, how: Gestures) -> Tip? {
  match target {
    :rack(rack) => about_rack(rack, world.center, how.at_rack)
    :branch(cable, _) => about_cable(cable, world.center.network, how.press)
    :trunk(trunk) => about_trunk(trunk, world, how.drop)
    :elephant(id) => {
      tip = about_elephant(try world.notebook.rows.get(id), why_it_wants(id, world.center.network))
      Tip { ..tip, hint: "{tip.hint} {how.pick_up} to carry it." }
    }
  }
}

fn about_trunk(trunk: Trunk, world: World, drop: Str) -> Tip? {
  (id, sign) = (try world.center.carried, try world.center.sign(trunk))
  name = world.notebook.rows[id].name
  Tip {
    title: signs.heading(sign, trunk),
    facts: signs.reason(sign, id, world.center.network, world.notebook),
    hint: if sign == :has_room {
      "{drop} to move {name} here."
    } else {
      "Try another trunk, or press Escape to put {name} back."
    },
  }
}

fn about_rack(rack: Rack, center: DataCenter, hint: Str) -> Tip {
  sending = center.network.transfers.count((_, transfer) => transfer.route.from == rack)
  receiving = center.network.transfers.count((_, transfer) => transfer.route.to == rack)
  waiting = center.waiting_at(rack)
  var facts = "Sending {sending.with_noun("transfer", "transfers")} and receiving {receiving}."
  if waiting > 0 {
    facts = "{waiting.with_noun("transfer is", "transfers are")} waiting for a path. {facts}"
  }

  Tip { title: "Rack {names.of_rack(rack)}", facts, hint }
}

fn about_cable(cable: Cable, network: Network, press: Str) -> Tip {
  title = names.capitalized(names.of_cable(cable))
  if network.cables.is_cut(cable) {
    beats = network.cables.regrowth[cable].with_noun("beat", "beats")
    return Tip {
      title,
      facts: "Snipped. It grows back in {beats}.",
      hint: "{press} to mend it now.",
    }
  }

  (load, queue) = (packets.load(network.packets, cable), packets.queue(network.packets, cable))
  Tip {
    title,
    facts: "Carrying {load} of {capacity} packets, with {queue} waiting.",
    hint: "{press} to snip it.",
  }
}

// What an elephant's demand comes from, and what's snipped on its path.
fn why_it_wants(id: Int, network: Network) -> Text {
  herd = network.herd()
  one = herd.first_where(one => one.id == id) else panic("a row has no elephant")
  cause = match one.held_back_by(herd, network.cables) {
    none => "Neither rack holds it back, so it wants a whole cable."
    some(rack) => {
      sharers = demand.sharing(herd, rack).size.with_noun("elephant uses", "elephants share")
      supply = demand.supply(network.cables, rack)
      "It's held back by rack {names.of_rack(rack)}, which can carry {supply}, and {sharers} it."
    }
  }

  cut = network.cables.first_cut(one.route) else return cause
  "{cause} On its path, {names.of_cable(cut)} is snipped."
}

fn about_elephant(row: Row, why: Str) -> Tip {
  hint = match row.standing {
    :has_room if row.wants == 0 => "One of its racks has more elephants than packets to share."
    :has_room => "Its path has room for it."
    :movable => "It's short of room, and another trunk has enough."
    :stuck => "No trunk has room for it, so it has to stay."
    :cut_off => "One of its racks is cut off."
  }

  Tip {
    title: "{row.name}, {row.racks} by {row.trunk}",
    facts: "{row.total} packets so far. It could use {row.wants} a beat, and gets {row.shown_rate()}. {why}",
    hint,
  }
}
