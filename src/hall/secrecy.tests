// Replays play on other landscapes, which covers whole rounds and what's sent unasked. The proofs
// in secrecy.stet are about one answer.
import clock { FakeRandom }

// What p0 and the log were told until the round closed, and what p0 had bought by then. If it did
// close, the last thing that p0 is told is the map that they can still draw.
data Experience { messages: List<Text>, log: List<journal.Entry>, survey: Map<Point, Height> }

fn experience_on(take landscape: Terrain, steps: [Step]) -> Experience {
  with Random = FakeRandom {} {  // So that every landscape's players get the same keys.
    var class = class_on(landscape), messages = List<Text>()
    for step in steps {
      class.play(step)
      messages.push(class.output(0).text.cut_text("Round 1 has closed.").0)
      if not class.hall.game.is_open { break }
    }

    class.play(:arrive(0))
    messages.push(class.reply_to(0, "map"))
    log = class.hall.unlogged.filter(entry => entry.event is not :settled(_, _))
    Experience { messages, log, survey: class.hall.game.players["p0"].survey }
  }
}

// Plays the steps again on landscapes that differ everywhere but at the points that p0 bought. Each
// other point is low in one of them and high in another, and each cell that those points don't
// decide is crossed in one and not in another.
fn expect_nothing_given_away(seed: u64, steps: [Step]) {
  real = experience_on(Terrain(seed), steps)
  for (even, odd) in [(100, 100), (900, 900), (100, 900)] {
    other = terrain.shaped_by(point => {
      real.survey.get(point) else (if (point.column + point.row) % 2 == 0 { even } else { odd })
    })

    expect experience_on(other, steps) == real
  }
}

test "whatever players do, one is told nothing of the points that they haven't bought" (
  seed: u64,
  steps: List<Step>,
) {
  expect_nothing_given_away(seed, steps)
}

test "no bet, map or other reply gives away any cell" {
  cell = each(grid.all_cells())
  [own, others, _, later] = cell.corners()
  questions: List<Step> = Question.all.map(question => Step.ask(0, question))
  steps: List<Step> = [:bet(0, [cell]), :bet(1, [cell]), :probe(1, [others]), :probe(0, [own])]
  ending: List<Step> = [
    :shared(0, 0),
    :shared(0, 1),
    :probe(2, [later]),
    :done(0),
    :arrive(0),
    :wait(150),
  ]
  expect_nothing_given_away(7, steps + questions + ending + questions + [:wait(30)])
}

test "a part gives away none of the shared map's heights outside it" (
  seed: u64,
  probed: List<Point>,
  one: Point,
  other: Point,
) {
  expect_nothing_given_away(seed, [
    :probe(1, probed),
    :quote_part(0, one, other),
    :buy_part(0, one, other, 0),
    :buy_part(0, one, other, 255),
  ])
}

// What the host was told until the first round closed.
fn hosts_experience_on(take landscape: Terrain, steps: [HostedStep]) -> Text {
  var class = hosted_class_on(landscape)
  for step in steps { class.take_step(step) }
  copy class.hosts_output().text.cut_text("Round 1 has closed.").0
}

test "whatever anyone does, the host is told nothing of the landscape" (
  seed: u64,
  steps: List<HostedStep>,
) {
  started = [HostedStep.direct(:start)] + steps
  for height in [100, 900] {
    expect hosts_experience_on(terrain.shaped_by(_ => height), started)
      == hosts_experience_on(Terrain(seed), started)
  }
}
