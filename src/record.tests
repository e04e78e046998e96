fn Record.repeat(edit self, outcome: Outcome, times: Int) {
  for _ in 0..times { @add(outcome, :crossroads) }
}

test "only the last ten results decide which rule is the weakest" {
  var record = Record.new()
  record.repeat(:missed(:give_way), 5)
  record.repeat(:caught(:give_way), 10)
  record.repeat(:caught(:right_turn), 8)
  record.repeat(:missed(:right_turn), 2)
  record.repeat(:caught(:roundabout), 1)
  record.repeat(:missed(:roundabout), 2)
  expect record.tally(:give_way)
    == Tally { caught: 10, missed: 5, recent: List.filled(10, :caught) }
  expect record.weakest() == :roundabout
}

test "a tie goes to the fewest catches, and then to the first listed" {
  var record = Record.new()
  expect record.weakest() == :give_way
  record.repeat(:caught(:give_way), 1)
  expect record.weakest() == :right_turn
}

test "a kind that's missed again keeps its place, and only settling it takes it off" {
  var record = Record.new()
  record.add(:missed(:lights), :traffic_lights)
  record.add(:swapped(:zebra), :zebra)
  record.add(:missed(:lights), :pelican)
  record.add(:caught(:zebra), :zebra)
  zebra = Owed { rule: :zebra, junction: :zebra }
  expect record.owed == [Owed { rule: :lights, junction: :pelican }, zebra]
  record.settle(:lights)
  expect record.owed == [zebra]
}

test "each rule's tally has all its results, and keeps the last ten" (outcomes: List<Outcome>) {
  var record = Record.new()
  for outcome in outcomes { record.repeat(outcome, 3) }
  for rule in Rule.all {
    var results = List<Result>()
    for outcome in outcomes {
      if outcome == :caught(rule) { results.grow_by(3, :caught) }
      if outcome == :missed(rule) or outcome == :swapped(rule) { results.grow_by(3, :missed) }
    }

    tally = record.tally(rule)
    expect tally.caught == results.count(each => each is :caught)
    expect tally.caught + tally.missed == results.size and tally.recent == results.last_items(10)
  }
}
