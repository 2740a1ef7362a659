import ./network { reschedule }
import ./tree { Route }

data Study { network: Network = Network(), notebook: Notebook = Notebook() }

fn Study.run_beats(edit self, beats: Int, reschedules: Bool = false) {
  for _ in 0..beats {
    report = @network.beat()
    move = if reschedules { reschedule(edit @network) } else { none }
    @notebook.record(@network, News { report, move, found_job: none }, true)
  }
}

fn Study.story(self) -> List<Text> { @notebook.lines.map(line => line.text) }

fn Study.figures(self) -> List<(Text, Int, F64, Bool)> {
  @notebook.rows.map((_, row) => (row.name, row.wants, row.gets, row.is_cramped()))
}

test "it tells of two elephants that collide and are moved apart, and says nothing of a mouse" {
  var study = Study {}
  for from in 0..2 {
    _ = study.network.start(Route { from, to: 4 + from, trunk: 3 }, 400)
  }

  _ = study.network.start(Route { from: 6, to: 2, trunk: 0 }, 40)
  study.run_beats(30)
  expect study.figures() == [("Tembo", 12, 6.0, true), ("Amara", 12, 6.0, true)]

  study.run_beats(17, reschedules: true)
  expect study.figures() == [("Tembo", 12, 12.0, false), ("Amara", 12, 12.0, false)]
  expect study.story() == [
    "The owl spotted Tembo, an elephant going A → E.",
    "The owl spotted Amara, an elephant going B → F.",
    "The owl moved Amara from amber to jade, which has room for 12 a beat.",
  ]

  study.run_beats(20)
  expect study.figures().is_empty() and study.notebook.arrivals.is_empty()
  expect study.story().has("Tembo reached E with 400 of 400 packets.")
}

test "a name isn't given again while its elephant is still on the tree" {
  var study = Study {}
  _ = study.network.start(Route { from: 0, to: 2, trunk: 0 }, 9000)
  for _ in 0..25 {
    _ = study.network.start(Route { from: 4, to: 6, trunk: 0 }, 80)
    study.run_beats(9)
    expect study.figures().size == 2 and study.figures()[1].0 != "Tembo"
    study.run_beats(4)
  }
}

test "three elephants can't all have two thirds of a rack's two cables" {
  var study = Study {}
  for to in [2, 4, 6] {
    _ = study.network.start(Route { from: 0, to, trunk: 0 }, 900)
  }

  study.run_beats(30, reschedules: true)
  expect study.notebook.rows.count((_, row) => row.standing == :stuck and row.wants == 8) == 2
}

test "the story gives the demand that a move was judged by, and each transfer's own size" {
  var study = Study {}
  _ = study.network.start(Route { from: 0, to: 7, trunk: 0 }, 210)
  _ = study.network.start(Route { from: 0, to: 4, trunk: 2 }, 900)
  study.run_beats(10)
  study.network.snip(tree.twig(0, 0))
  study.run_beats(1, reschedules: true)
  expect study.story().last()
    == "The owl moved Tembo from jade to violet, which has room for 6 a beat."
  study.run_beats(35)
  expect study.story().last() == "Tembo reached H with 210 of 210 packets."
}

test "an elephant is cut off only if a rack has lost both twigs, however small its share" {
  var study = Study {}
  for _ in 0..13 {
    _ = study.network.start(Route { from: 0, to: 7, trunk: 0 }, 900)
  }

  study.run_beats(70)
  study.network.snip(tree.twig(0, 0))
  study.run_beats(1, reschedules: true)
  expect study.story().last()
    == "The owl moved Moyo from jade to violet, which has room for under 1 a beat."
  expect not study.notebook.rows.any((_, row) => row.standing == :cut_off)

  study.network.snip(tree.twig(0, 2))
  study.run_beats(1)
  expect study.notebook.rows.all((_, row) => row.standing == :cut_off and not row.is_cramped())
}

// A full herd needs a name each, besides the one that's kept for Undo.
expect names.for_elephants.size > data_center.most_huge_transfers
