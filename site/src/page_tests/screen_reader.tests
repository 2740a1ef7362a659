// When a screen reader is told something, and when it's left in peace.
import random
import test_tabs { BrowserTab, css, wait }
import ./helpers {
  announced, click, column, heard, mark, middle_of, open_paused, open_world, press_keys, signs_of,
  story_of, tip_of, warnings,
}

with test_tabs

fn spoken_tip(tab: BrowserTab) -> Text {
  tip = tip_of(tab)
  "{tip[0]}. {tip[1]} {tip[2]}"
}

fn is_snipped(tip: [Text]) -> Bool { tip[1].starts_with("Snipped.") }

fn warning_number(tab: BrowserTab) -> Text? {
  if warnings(tab) == 0 { none } else { tab.attribute(css(".warning"), "data-number") }
}

test "a screen reader is told of each job that Enter starts, from the marker or a rack's letter" {
  set_time_limit(16m)
  tab = open_paused()
  for target in [css(".marker"), css(".rack", text: "A")] {
    tab.focus(target)
    for _ in 0..2 {
      before = heard(tab)
      tab.press("enter")
      expect heard(tab) != before and announced(tab).starts_with("Backup started on rack A.")
    }

    expect story_of(tab)[1..].all(line => line == "Backup started on rack A.")
  }
}

test "a drop on Here now is told as just the elephant's tip, and a refused one has its line first" {
  set_time_limit(16m)
  tab = open_paused()
  mark(tab, "Kibo")
  story = story_of(tab)
  press_keys(tab, ["enter", "enter"])
  tip = spoken_tip(tab)
  expect tip.starts_with("Kibo, A → F by violet. 132 packets so far.")
  expect announced(tab) == tip and story_of(tab) == story

  press_keys(tab, ["enter", "left", "enter"])
  expect announced(tab)
    == "Kibo stays on violet. The azure bough to E and F can carry 12 a beat. Tembo wants 12, and Kibo would add 12. {tip}"
}

test "a screen reader is told when the marked sign changes" {
  set_time_limit(16m)
  tab = open_paused()
  press_keys(tab, ["tab", "down", "down", "enter", "down"])
  while not tip_of(tab)[0].starts_with("Zuri") { tab.press("right") }
  press_keys(tab, ["enter", "right", "p"])
  expect signs_of(tab)[0] == "Snipped" and announced(tab).starts_with("Has room on amber.")
  wait(5s)
  expect column(tab, "Trunk")[0] == "amber" and announced(tab).starts_with("No room on amber.")
}

test "a screen reader is told when the marked twig grows back, is snipped again and is mended" {
  set_time_limit(16m)
  tab = open_world()
  tab.press("b")

  // Each frame is then one beat.
  tab.type("Speed", "Fast")
  tab.focus(css(".marker"))
  press_keys(tab, ["down", "enter"])
  snipped = heard(tab)
  expect snipped.1
    == "Rack A's twig to the left fork. Snipped. It grows back in 40 beats. Press Enter to mend it now."
  for _ in 0..40 {
    expect heard(tab) == snipped
    wait(250ms)
  }

  regrown = heard(tab)
  expect regrown.1 == spoken_tip(tab) and regrown.1.ends_with("Press Enter to snip it.")
  wait(2500ms)
  expect heard(tab) == regrown
  tab.press("enter")
  expect announced(tab) == snipped.1
  tab.press("m")
  expect announced(tab) == spoken_tip(tab) and announced(tab).ends_with("Press Enter to snip it.")
}

test "a screen reader is told when S, a swipe or a click changes the marked cable" {
  set_time_limit(16m)
  tab = open_paused()
  press_keys(tab, ["tab", "down", "down", "right", "right", "s"])
  snipped = "The violet bough to A and B. Snipped."
  expect announced(tab).starts_with(snipped)

  // A click also takes the focus from the tree, which mustn't cut the news short.
  ring = middle_of(tab.bounding_box(css(".marker")))
  click(tab, ring)
  expect announced(tab).ends_with("Press Enter to snip it.")

  tab.focus(css(".marker"))
  tab.finger_down(css("canvas"), 60.0, F64(ring.y))
  tab.finger_move(css("canvas"), F64(ring.x) + 40.0, F64(ring.y))
  expect announced(tab).starts_with(snipped)
}

test "whatever the keys do, each Enter and each change to the marked cable is told, and no figure is" {
  set_time_limit(16m)
  tab = open_world()
  tab.type("Speed", "Fast")
  tab.focus(css(".marker"))
  deeds = "enter enter enter enter left right up up down e escape s m p u wait".words().list()
  var rng = random.new(1), causes = Set<Text>()
  for _ in 0..300 {
    deed = rng.choice(deeds) else panic("there are no deeds")
    (was, told, refused) = (tip_of(tab), heard(tab), warning_number(tab))
    if deed == "wait" {
      wait(if is_snipped(was) { 11s } else { 1s })
    } else {
      tab.press(deed)
    }

    (now, is_told) = (tip_of(tab), heard(tab) != told)
    if now[0] == was[0] and is_snipped(now) != is_snipped(was) {
      expect is_told and announced(tab).starts_with(now[0]) and announced(tab).ends_with(now[2])
      _ = causes.add(deed)
    } else if deed == "enter" and not was[2].starts_with("Press Left or Right") {
      expect is_told or warning_number(tab) != refused
    } else if deed is "wait" | "s" | "m" | "p" and now[0] == was[0] and signs_of(tab) == [] {
      expect not is_told
    }
  }

  expect ["enter", "m", "wait"].all(cause => causes.has(cause))
}
