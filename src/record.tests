import ./histories { Streak, caught, missed, record_of }

test "only the last ten results decide which rule is the weakest" {
  record = record_of([
    missed(:give_way, 5),
    caught(:give_way, 10),
    caught(:right_turn, 8),
    missed(:right_turn, 2),
    caught(:roundabout, 1),
    missed(:roundabout, 2),
  ])
  expect record.tally(:give_way)
    == Tally { caught: 10, missed: 5, recent: List.filled(10, :caught) }
  expect record.weakest() == :roundabout
}

test "a tie goes to the fewest catches, and then to the first listed" {
  expect Record.new().weakest() == :give_way
  expect record_of([caught(:give_way)]).weakest() == :right_turn
}

test "a kind that's missed again keeps its place, and only settling it takes it off" {
  var record = Record.new()
  record.add(:missed(:lights), :traffic_lights)
  record.add(:missed(:zebra), :zebra)
  record.add(:missed(:lights), :pelican)
  record.add(:caught(:zebra), :zebra)
  zebra = SecondChance { rule: :zebra, junction: :zebra }
  expect record.owed == [SecondChance { rule: :lights, junction: :pelican }, zebra]
  record.settle(:lights)
  expect record.owed == [zebra]
}

test "each rule's tally has all its results, and keeps the last ten" (outcomes: List<Outcome>) {
  record = record_of(outcomes.map(outcome => Streak { outcome, times: 3 }))
  for rule in Rule.all {
    var results = List<Result>()
    for outcome in outcomes {
      if outcome == :caught(rule) { results.grow_by(3, :caught) }
      if outcome == :missed(rule) { results.grow_by(3, :missed) }
    }

    tally = record.tally(rule)
    expect tally.caught == results.count(each => each is :caught)
    expect tally.caught + tally.missed == results.size and tally.recent == results.last_items(10)
  }
}
