fn lesson_owing(owed: [SecondChance], seed: Int) -> Lesson {
  var rng = random.new(seed), second_chance_rng = random.stream(seed, 1)
  Lesson.new(owed, edit rng, edit second_chance_rng)
}

// Plays a whole lesson, missing the planned mistakes of the scenes with these numbers.
fn play(seed: Int, missed_scenes: [Int], owed: [SecondChance] = []) -> List<Plan> {
  play_out(lesson_owing(owed, seed), seed, missed_scenes)
}

fn play_out(take lesson: Lesson, seed: Int, missed_scenes: [Int]) -> List<Plan> {
  var rng = random.new(seed), plans = List<Plan>()
  loop {
    plans.push(lesson.plan)
    for rule in copy lesson.plan.mistakes {
      lesson.add(if missed_scenes.has(lesson.scene_number) { :missed(rule) } else { :caught(rule) })
    }

    if not lesson.advance(edit rng) { return plans }
  }
}

type SceneNumber = Int where 1 <= it <= 20

test "a perfect lesson has ten scenes, which cover every junction and rule" (seed: Int) {
  plans = play(seed, [])
  expect plans.size == 10 and plans.all(plan => plan.second_chance is none)
  expect Set.of(plans.map(plan => plan.junction)).size == Junction.all.size
  expect Set.of(plans.flat_map(plan => copy plan.mistakes)).size == Rule.all.size
  expect plans.count(plan => plan.mistakes.is_empty()) == 1
}

test "a miss comes back after one other scene, at another junction" (seed: Int) {
  plans = play(seed, [1])
  expect plans.size == 11 and plans[2].second_chance == :give_way
  expect plans[2].mistakes == [:give_way] and plans[2].junction != :t_junction
}

test "every miss comes back, and the course is still finished" (
  seed: Int,
  missed: List<SceneNumber>,
) {
  plans = play(seed, missed.map(number => Int(number)))
  expect plans.count(plan => plan.second_chance is none) == 10
  for index, plan in plans {
    expect plan.mistakes.all(rule => plan.junction.rules().has(rule))
    if missed.any(number => number == index + 1) {
      expect plan.mistakes.all(rule => plans[index + 1..].any(later => later.second_chance == rule))
    }
  }
}

test "a kind that's missed twice comes back once, and no other outcome adds a scene" {
  var lesson = lesson_owing([], 1)
  for outcome in [
    Outcome.missed(:zebra),
    :wrong,
    :already_counted,
    :caught(:lights),
    :missed(:zebra),
  ] {
    lesson.add(outcome)
  }

  expect Rule.all.filter(rule => lesson.brings_back(rule)) == [:zebra]
    and lesson.scene_count() == 11
  expect (lesson.caught(:lights), lesson.missed(:zebra), lesson.wrong_calls()) == (1, 2, 1)
}

test "a lesson opens with what's owed, in order, away from where it was missed" (seed: Int) {
  var rng = random.new(seed)
  owed = rng.sample(Rule.all, rng.between(1, 6)).map(rule => {
    places = Junction.all.filter(place => place.rules().has(rule))
    SecondChance { rule, junction: places[rng.below(places.size)] }
  })

  plans = play(seed, [], owed)
  expect lesson_owing(owed, seed).scene_count() == owed.size + 10
  expect plans[owed.size..] == play(seed, [])
  for index, SecondChance { rule, junction } in owed {
    plan = plans[index]
    expect plan.second_chance == rule
      and plan.mistakes == [rule]
      and plan.junction.rules().has(rule)
    expect (plan.junction == junction) == (rule is :zebra | :roundabout | :cycle_lane)
  }
}

const owed_twice = [
  SecondChance { rule: :zebra, junction: :zebra },
  SecondChance { rule: :give_way, junction: :t_junction },
]

test "an opening second chance that's missed comes back after the first of the ten" (seed: Int) {
  plans = play(seed, [1], owed_twice)
  expect plans[..4].map(plan => plan.second_chance) == [:zebra, :give_way, none, :zebra]
  expect plans.size == 13
}

test "an opening second chance avoids the junction of a miss just before it" (seed: Int) {
  var lesson = lesson_owing(owed_twice, seed), rng = random.new(seed)
  lesson.add(:missed(:give_way))
  expect lesson.advance(edit rng) and lesson.scene_count() == 12
  expect lesson.plan.second_chance == :give_way and lesson.plan.junction != :zebra
}

test "a practice has five scenes for its rule, and every miss in it comes back" (
  rule: Rule,
  seed: Int,
  missed: List<SceneNumber>,
) {
  var rng = random.new(seed)
  plans = play_out(Lesson.practice(rule, edit rng), seed, missed.map(number => Int(number)))
  five = plans.filter(plan => plan.second_chance is none)
  expect five.size == 5 and five.all(plan => plan.junction.rules().has(rule))
  expect five.count(plan => plan.mistakes == [rule]) == 4 and five[0].mistakes == [rule]
  expect five.count(plan => plan.mistakes == []) == 1
  for index in 1..5 {
    is_same = five[index].junction == five[index - 1].junction
    expect is_same == (rule is :zebra | :roundabout | :cycle_lane)
  }

  for index, plan in plans {
    if missed.any(number => number == index + 1) and plan.mistakes != [] {
      expect plans[index + 1..].any(later => later.second_chance == rule)
    }
  }
}
