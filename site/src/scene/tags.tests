import ../world { empty_tree, run_for }

test "in any window, the tags of a full herd stay in view, and clear of each other and the racks" {
  set_time_limit(4m)
  var world = empty_tree()
  world.speed = :fast
  world.resize(each(vec2(1366, 768), vec2(390, 800), vec2(320, 320)))

  // They all leave one rack, so they walk in a bunch.
  for k in 0..16 { expect world.send_elephant(0, 6 + k % 2) is :wrote(_) }
  var most = 0
  for _ in 0..70 {
    run_for(edit world, 1)
    plots = world.name_tags().map(tag => tag.plot)
    most = max(most, plots.size)
    for k, plot in plots {
      (low, high) = (plot.center - plot.size / 2, world.stage.size - plot.center - plot.size / 2)
      expect [low.x, low.y, high.x, high.y].all(margin => margin > -0.02)
      expect not plots[..k].any(other => other.overlaps(plot))
      for rack in 0..8 { expect not world.stage.premises(rack).overlaps(plot) }
    }
  }

  expect most == 16
}
