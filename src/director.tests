import ./samples

fn staged(plan: Plan, seed: Int) -> Scene {
  var rng = random.new(seed)
  stage(plan, edit rng)
}

test "every mistake, and every two, can be staged wherever their rules apply" {
  place = each(Junction.all)
  for first in place.rules() {
    for second in place.rules() {
      mistakes: List<Rule> = if first == second { [first] } else { [first, second] }
      found = referee.violations(staged(Plan { junction: place, mistakes }, 1))
      expect mistakes.all(rule => found.any(violation => violation.rule == rule))
    }
  }
}

test "every mistake can be staged by itself, wherever its rule applies" (seed: Int) {
  place = each(Junction.all)
  for rule in place.rules() {
    played = staged(Plan { junction: place, mistakes: [rule], second_chance: rule }, seed)
    moves = referee.violations(played).group_by(each => (each.offender, each.moment)).values()
    expect moves.any(victims => victims.all(violation => violation.rule == rule))
  }
}

test "a violation breaks one of the rules that its junction lists" (place: Junction, seed: Int) {
  played = staged(Plan { junction: place, mistakes: [place.rules()[0]] }, seed)
  expect referee.violations(played).all(violation => place.rules().has(violation.rule))
}

test "a seed always gives the same scene, and another seed gives another" {
  plan = Plan { junction: :crossroads, mistakes: [:give_way] }
  expect staged(plan, 1) == staged(plan, 1) and staged(plan, 1) != staged(plan, 2)
}

test "with nothing planned, most scenes are clean, but some mistakes happen by themselves" {
  plan = Plan { junction: :cycle_lanes, mistakes: [] }
  spoiled = List
    .filled_by(80, seed => staged(plan, seed))
    .count(played => not referee.violations(played).is_empty())
  expect 0 < spoiled < 20
}

test "only a roundabout has right turns from opposite sides" (place: Junction, seed: Int) {
  users = samples.staged(place, seed).users
  sides = users.filter(user => user.route.turn is :right).map(user => user.route.heading)
  expect place is :roundabout or not sides.any(side => sides.has(side.opposite()))
}

test "letters go by order of appearance, and there's one for each" (place: Junction, seed: Int) {
  users = samples.staged(place, seed).users
  expect users.map(user => user.arrivals[0]).is_sorted()
  letters = Set.of(List.filled_by(users.size, id => scene.letter(id)))
  expect letters.size == users.size and not letters.has('Q')
}
