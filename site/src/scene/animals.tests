import ../network { reschedule }
import ./stage { Stage }

data Zoo { network: Network = Network(), grove: Grove = Grove(), animals: Animals = Animals() }

fn Zoo.run_beats(edit self, beats: Int) {
  for _ in 0..beats {
    _ = @network.beat()
    @animals.follow(@network)
    for _ in 0..48 {
      @grove.step(Stage {}, 1.0 / 60.0)
      @animals.step(edit @grove, 1.0 / 48.0, 1.0 / 60.0)
    }
  }
}

fn Zoo.animal(self, id: Int) -> Animal { @animals.all.get(id) else panic("it has gone") }

fn Zoo.distance(self, id: Int, to: Vec2) -> F32 { (@animal(id).figure.feet - to).length() }

test "a mouse runs from its first rack to its last, and then goes indoors" {
  var zoo = Zoo {}
  id = zoo.network.start(Route { from: 2, to: 5, trunk: 1 }, 2)
  zoo.run_beats(1)
  expect zoo.distance(id, Stage {}.fork(2)) < 10
  zoo.run_beats(3)
  expect zoo.distance(id, Stage {}.rack(5)) < 90 and zoo.animal(id).figure.bulk == 0
  zoo.run_beats(3)
  expect zoo.animals.all.is_empty()
}

test "a huge transfer looks like a mouse until it passes the threshold" {
  var zoo = Zoo {}
  id = zoo.network.start(Route { from: 0, to: 7, trunk: 1 }, 600)
  zoo.run_beats(7)
  expect zoo.animal(id).running_total == 36 and zoo.animal(id).figure.bulk == 0
  zoo.run_beats(1)
  expect zoo.animal(id).figure.bulk > 0.95

  // Halfway through, it's passing its trunk.
  zoo.run_beats(21)
  expect zoo.distance(id, Stage {}.trunk(1)) < 40
}

test "an elephant that's moved flies to its new branch" {
  var zoo = Zoo {}
  for from in 0..2 {
    _ = zoo.network.start(Route { from, to: 4 + from, trunk: 3 }, 600)
  }

  zoo.run_beats(25)
  expect zoo.animal(1).cable() == tree.bough(1, 3)
  expect reschedule(edit zoo.network)?.to == 0
  zoo.run_beats(1)
  expect zoo.animal(1).figure.flight > 0.9 and zoo.animal(0).figure.flight == 0
  zoo.run_beats(2)
  landed = zoo.animal(1)
  expect zoo.distance(1, zoo.grove.branches[tree.bough(1, 0)].place(landed.height())) < 4
}
