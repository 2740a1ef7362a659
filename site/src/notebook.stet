// The owl's notebook. It names each elephant, keeps its figures, and words every line of the
// story.
import fields
import ./cables { Cables }
import ./data_center { News, Undo }
import ./demand { Elephant }
import ./jobs { Job, Order }
import ./names
import ./network { Network }
import ./scheduler { Move, Sign }
import ./signs
import ./tree { Rack }

// Packets arrive in clumps, so a rate is the mean over this many beats.
pub const rate_beats = 8
const most_lines = 3

// All but the first lack room. A movable elephant would have it on another trunk, and a stuck one
// wouldn't. One that's cut off has a rack with no twig left.
pub type Standing = has_room | movable | stuck | cut_off

// `total` is the running total. `wants` and `gets` are in packets per beat.
pub data Row {
  id: Int,
  name: Text,
  racks: Text = "",
  trunk: Text = "",
  total: Int = 0,
  wants: Int = 0,
  gets: F64 = 0.0,
  standing: Standing = :has_room,
}

pub Row is fields.Fields

// It's shown in red. One that's cut off isn't, since it wants nothing.
pub fn Row.is_cramped(self) -> Bool { @standing is :movable | :stuck }

// A rate is rounded only to be shown, since rounded ones add up to more than a cable carries.
pub fn Row.shown_rate(self) -> Text { @gets.round().to_fixed(0) }

pub data Line { key number: Int, text: Text, is_move: Bool }

// The elephant of the move that Undo remembers. Its row goes when it finishes, and Undo's lines
// still need its name.
pub data Moved { id: Int, name: Text }

// `arrivals` has what each elephant has delivered in each of the last few beats.
pub type Notebook {
  pub readonly rows: Map<Int, Row> = Map(),
  pub readonly lines: List<Line> = [],
  pub readonly moved: Moved? = none,
  arrivals: Map<Int, List<Int>> = Map(),
  named: Int = 0,
}
  // No two elephants have the same name.
  claim every id, row in @rows {
    every other, rival in @rows { id == other or row.name != rival.name }
  }
  // Nor has any other the name in Undo's lines.
  claim if @moved is some(kept) {
    every id, row in @rows { id == kept.id or row.name != kept.name }
  }

pub fn Notebook.new() -> Notebook { Notebook {} }

// ## Each beat

pub fn Notebook.record(edit self, network: Network, news: News, is_owl_awake: Bool) {
  claim @moved == old @moved

  if news.found_job is some((job, rack)) { _ = @note_job(job, rack) }
  for id, transfer in news.report.finished {
    row = @rows.swap_remove(id) else continue
    _ = @arrivals.swap_remove(id)
    _ = @write(
      "{row.name} reached {names.of_rack(transfer.route.to)} with {transfer.received.size} of {transfer.size} packets."
    )
  }

  for one in network.herd() {
    if not @rows.has(one.id) { @add_row(one, is_owl_awake) }
    @count(one, network)
  }

  @assess(network)

  if news.move is some(move) { @note_owl_move(move) }
}

fn Notebook.note_owl_move(edit self, move: Move) {
  name = @rows.get(move.elephant.id)?.name else panic("an elephant has no row")
  (from, to) = (names.of_trunk(move.elephant.route.trunk), names.of_trunk(move.to))
  share = if move.elephant.demand == 0 { "under 1" } else { "{move.elephant.demand}" }
  _ = @write(
    "The owl moved {name} from {from} to {to}, which has room for {share} a beat.",
    is_move: true,
  )
}

fn Notebook.add_row(edit self, one: Elephant, is_owl_awake: Bool) {
  name = @next_name()
  racks = names.of_route(one.route)
  @rows[one.id] = Row { id: one.id, name, racks }
  if is_owl_awake {
    _ = @write("The owl spotted {name}, an elephant going {racks}.")
  } else {
    _ = @write("{name} has grown into an elephant, going {racks}.")
  }
}

// Adds the latest beat to an elephant's figures.
fn Notebook.count(edit self, one: Elephant, network: Network) {
  edit recent = @arrivals.get_or_insert(one.id, [])
  recent.push(network.packets.count(packet => packet.transfer == one.id and packet.has_arrived()))
  if recent.size > rate_beats { _ = recent.remove(0) }

  edit row = @rows[one.id]
  row.total = network.transfers[one.id].running_total()
  row.gets = F64(recent.sum()) / F64(recent.size)
}

// Works out what each elephant wants, and whether it has room. A snip, a mend or a drop changes
// those without waiting for a beat.
pub fn Notebook.assess(edit self, network: Network) {
  herd = network.herd()
  for one in herd {
    edit row = @rows.get(one.id) else panic("an elephant has no row")
    row.trunk = names.of_trunk(one.route.trunk)
    row.wants = one.demand
    row.standing = standing_of(one, herd, network.cables)
  }
}

fn standing_of(one: Elephant, herd: [Elephant], cables: Cables) -> Standing {
  if one.is_cut_off(cables) { return :cut_off }
  if not scheduler.lacks_room(one, herd, cables) { return :has_room }
  if scheduler.best_trunk(one, herd, cables) is none { :stuck } else { :movable }
}

// Takes the next name that isn't in use, or kept for Undo.
fn Notebook.next_name(edit self) -> Text {
  loop {
    name = names.for_elephants[@named % names.for_elephants.size]
    @named += 1
    if name != @moved?.name and not @rows.any((_, row) => row.name == name) { return name }
  }
}

// ## What the student does

// Each of these returns the line that it has written.

pub fn Notebook.note_job(edit self, job: Job, rack: Rack) -> Text {
  @write("{job.title} started on rack {names.of_rack(rack)}.")
}

pub fn Notebook.note_send(edit self, order: Order, has_path: Bool) -> Text {
  racks = "from {names.of_rack(order.from)} to {names.of_rack(order.to)}"
  if has_path {
    @write("A huge transfer set out {racks}.")
  } else {
    @write("A huge transfer {racks} is waiting for a path.")
  }
}

pub fn Notebook.note_student_move(edit self, move: Move) -> Text {
  (id, name) = (move.elephant.id, copy @rows[move.elephant.id].name)
  (from, to) = (names.of_trunk(move.elephant.route.trunk), names.of_trunk(move.to))
  @moved = Moved { id, name }
  @write("You moved {name} from {from} to {to}.", is_move: true)
}

pub fn Notebook.note_refused_drop(edit self, id: Int, sign: Sign, network: Network) -> Text {
  reason = signs.reason(sign, id, network, self)
  @write("{@rows[id].name} stays on {@rows[id].trunk}. {reason}")
}

// This comes before `assess`, while the row still has the trunk that the elephant is leaving.
pub fn Notebook.note_undo(edit self, undo: Undo, network: Network) -> Text? {
  match undo {
    :hands_full => none
    :no_move => @write("There's no move to undo.")
    :finished => @write("{@moved_name()} has finished, so your move can't be undone.")
    :overruled => @write("The owl has moved {@moved_name()} since, so your move can't be undone.")
    :refused(made, sign) => {
      reason = signs.reason(sign, made.id, network, self)
      @write("{@moved_name()} can't go back to {names.of_trunk(made.from)}. {reason}")
    }
    :moved_back(made) => {
      (name, from, to) = (@moved_name(), @rows[made.id].trunk, names.of_trunk(made.from))
      @moved = none
      @write("You moved {name} back from {from} to {to}.", is_move: true)
    }
  }
}

fn Notebook.moved_name(self) -> Text { @moved?.name else panic("no move is remembered") }

fn Notebook.write(edit self, text: Str, is_move: Bool = false) -> Text {
  @lines.push(Line { number: (@lines.last()?.number else 0) + 1, text, is_move })
  if @lines.size > most_lines { _ = @lines.remove(0) }
  text
}
