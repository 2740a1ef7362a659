// The page's state. It steps the world 60 times a second, and draws it on each frame.
import browser
import gpu
import graphics
import page
import shading { Vec2, vec2 }
import ./announcer { Announcer, Cause, Notice, topic_of }
import ./hand { Hand }
import ./jobs { Job }
import ./marker { Arrow, Marker }
import ./pace { Pace }
import ./scene/marks
import ./status
import ./tips
import ./tree { Rack }
import ./world { Outcome, World }

const step_seconds = 1.0 / 60.0

var world = World()
var pointer = Hand()
var finger = 0
var keyboard = Marker()
var screen: HTMLCanvasElement? = none
pub var has_gpu: Bool? = none
var reader = Announcer()
var latest_warning = Notice {}

pub live stage = @world.stage
pub live chosen_job = @pointer.job
pub live pointer_at = @pointer.at.map(at => @stage.in_percent(at))
pub live is_dragging_card = @pointer.grip == :dragging_card
pub live is_pointer_carrying = @pointer.is_carrying(@world)
pub live is_carrying = @world.center.carried is not none
pub live pointed = @pointer.target(@world)
pub live pointer_tip = tips.of(@pointer, @world)
pub live marker_tip = tips.of_marker(@keyboard, @pointer.job, @world)
pub live marked = @keyboard.target(@world)
pub live marker_at = @marked.map(target => @stage.in_percent(marker.place_of(target, @world)))
pub live speed = @world.speed
pub live is_paused = @world.is_paused
pub live is_scheduling = @world.center.is_scheduling
pub live finds_work = @world.center.finds_work
pub live rows = @world.notebook.rows.values().sorted_by(row => row.id)
pub live lines = @world.notebook.lines
pub live samples = @world.history.samples
pub live totals = @world.totals()
pub live owl_status = status.of_owl(@world.center, @rows)
pub live signs = List.filled_by(tree.trunk_count, trunk => @world.center.sign(trunk))
pub live name_tags = @world.name_tags()
pub live announcement = @reader.notice
pub live warning: Notice? = if warn.running { @latest_warning } else { none }
live topic = topic_of(@marked, @signs, @world.center.network.cables)

pub fn show_on(canvas: HTMLCanvasElement) { @screen = canvas }

// ## The pointer

// The canvas fills the window, so this works for an event on any element.
fn place_of(event: PointerEvent) -> Vec2 {
  window = page.rect("canvas") else return Vec2.zero()
  vec2(F32(event.client_x), F32(event.client_y)) * (@stage.size.y / F32(max(window.height, 1.0)))
}

// Only the main button counts, and only the first finger.
fn grabs(event: PointerEvent) -> Bool {
  if event.button != 0 or @pointer.grip != :open { return false }
  @finger = event.id
  true
}

fn is_followed(event: PointerEvent) -> Bool { @pointer.grip == :open or event.id == @finger }

pub fn grab_card(job: Job, event: PointerEvent) {
  if grabs(event) { @pointer.grab_card(job, place_of(event)) }
}

pub fn press(event: PointerEvent) {
  if grabs(event) { @pointer.press(edit @world, place_of(event)) }
}

pub fn move(event: PointerEvent) {
  if is_followed(event) { @pointer.move(edit @world, place_of(event)) }
}

pub fn release(event: PointerEvent) {
  if is_followed(event) { report(:pointer, @pointer.release(edit @world)) }
}

pub fn leave(event: PointerEvent) {
  if is_followed(event) { @pointer.leave(edit @world) }
}

pub fn put_back() {
  if @is_pointer_carrying { @pointer.leave(edit @world) }
}

// ## The keyboard's marker

pub fn show_marker() {
  rest_pointer()
  @keyboard.show()
}

pub fn hide_marker() { @keyboard.hide(edit @world) }

pub fn step_marker(arrow: Arrow) {
  rest_pointer()
  @keyboard.step(arrow, edit @world)
}

pub fn press_marker() {
  rest_pointer()
  report(:marker_key, @keyboard.press(edit @world, @pointer.job))
}

pub fn start_elephant() {
  rest_pointer()
  @keyboard.start_elephant(@world)
  report(:marker_key)
}

pub fn cancel_elephant() {
  rest_pointer()
  @keyboard.cancel(edit @world)
  report(:marker_key)
}

// A pointer that's just lying on something gives up the tip, until it next moves.
fn rest_pointer() {
  if @pointer.grip == :open { @pointer.leave(edit @world) }
}

// ## The controls

pub fn choose(job: Job) { @pointer.job = job }

pub fn run_job(rack: Rack) { report(:control, @world.run_job(@pointer.job, rack)) }

pub fn set_speed(chosen: Pace) { @world.speed = chosen }

pub fn toggle_pause() { @world.is_paused = not @world.is_paused }

pub fn undo() {
  outcome = @world.undo()
  report(:control, outcome)

  // The pointer's tip would hide the line.
  if outcome is :wrote(_) { rest_pointer() }
}

pub fn toggle_owl() { @world.toggle_owl() }

pub fn toggle_work() { @world.toggle_work() }

pub fn snip_busiest() { @world.snip_busiest() }

pub fn mend_all() { @world.mend_all() }

// ## Telling the student

fn report(cause: Cause, outcome: Outcome = :no_line) {
  if outcome == :tree_full { warn() }
  @reader.report(cause, outcome, @topic, @marker_tip)
}

task follow_topic {
  restart on @topic

  report(:topic_change)
}

// The warning shows for as long as this runs.
action warn() {
  restart if running

  @latest_warning.say("The tree is full. Let some transfers finish first.")
  await sleep(5s)
}

// ## Running

// A browser may take its GPU away, as after a long sleep, and then have none for a while.
task find_gpu {
  loop {
    @has_gpu = await gpu.start()
    if @has_gpu == true {
      await gpu.lost()
      @has_gpu = none
    }

    await sleep(2s)
  }
}

task play {
  run while @has_gpu == true and @screen is some(canvas)

  var last_frame = await Window.next_frame(), unspent = step_seconds / 4.0
  loop {
    now = await Window.next_frame()

    // Steps are all the same length. A hidden tab gets no frames, so the gap is limited.
    unspent = min(unspent + (now - last_frame) / 1000.0, 15.25 * step_seconds)
    last_frame = now
    graphics.resize_to_display(canvas)
    @world.resize(vec2(F32(canvas.client_width), F32(canvas.client_height)))
    while unspent >= step_seconds {
      @world.step(F32(step_seconds))
      unspent -= step_seconds
    }

    pointing = marks.of(@pointer, @world) + marks.of_marker(@keyboard, @world)
    @world.draw(canvas, pointing + marks.tethers(@name_tags, @world))
  }
}
