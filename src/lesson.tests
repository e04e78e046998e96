fn lesson_owing(owed: [Owed], seed: Int) -> Lesson {
  var rng = random.new(seed), revision_rng = random.stream(seed, 1)
  Lesson.new(owed, edit rng, edit revision_rng)
}

// Plays a whole lesson, missing the planned mistakes of the scenes with these numbers.
fn play(seed: Int, missed_scenes: [Int], owed: [Owed] = []) -> List<Slot> {
  play_out(lesson_owing(owed, seed), seed, missed_scenes)
}

fn play_out(take lesson: Lesson, seed: Int, missed_scenes: [Int]) -> List<Slot> {
  var rng = random.new(seed), slots = List<Slot>()
  loop {
    slots.push(lesson.slot)
    for rule in copy lesson.slot.plan.mistakes {
      lesson.add(if missed_scenes.has(lesson.scene_number) { :missed(rule) } else { :caught(rule) })
    }

    if not lesson.advance(edit rng) { return slots }
  }
}

type SceneNumber = Int where 1 <= it <= 20

test "a perfect lesson has ten scenes, which cover every junction and rule" (seed: Int) {
  slots = play(seed, [])
  expect slots.size == 10 and slots.all(slot => slot.revises is none)
  expect Set.of(slots.map(slot => slot.plan.junction)).size == Junction.all.size
  expect Set.of(slots.flat_map(slot => copy slot.plan.mistakes)).size == Rule.all.size
  expect slots.count(slot => slot.plan.mistakes.is_empty()) == 1
}

test "a miss comes back after one other scene, at another junction" (seed: Int) {
  slots = play(seed, [1])
  expect slots.size == 11 and slots[2].revises == :give_way
  expect slots[2].plan.mistakes == [:give_way] and slots[2].plan.junction != :t_junction
}

test "every miss comes back, and the course is still finished" (
  seed: Int,
  missed: List<SceneNumber>,
) {
  slots = play(seed, missed.map(number => Int(number)))
  expect slots.count(slot => slot.revises is none) == 10
  for index, slot in slots {
    expect slot.plan.mistakes.all(rule => slot.plan.junction.rules().has(rule))
    if missed.any(number => number == index + 1) {
      expect slot.plan.mistakes.all(rule => slots[index + 1..].any(later => later.revises == rule))
    }
  }
}

test "a kind that's missed twice comes back once, and no other outcome adds a scene" {
  var lesson = lesson_owing([], 1)
  for outcome in [
    Outcome.missed(:zebra),
    :wrong,
    :already_counted,
    :caught(:lights),
    :missed(:zebra),
  ] {
    lesson.add(outcome)
  }

  expect Rule.all.filter(rule => lesson.owes(rule)) == [:zebra] and lesson.scene_count() == 11
  expect (lesson.caught(:lights), lesson.missed(:zebra), lesson.wrong_calls()) == (1, 2, 1)
}

test "a lesson opens with what's owed, in order, away from where it was missed" (seed: Int) {
  var rng = random.new(seed)
  owed = rng.sample(Rule.all, rng.between(1, 6)).map(rule => {
    places = Junction.all.filter(place => place.rules().has(rule))
    Owed { rule, junction: places[rng.below(places.size)] }
  })

  slots = play(seed, [], owed)
  expect lesson_owing(owed, seed).scene_count() == owed.size + 10
  expect slots[owed.size..] == play(seed, [])
  for index, Owed { rule, junction } in owed {
    Slot { plan, revises } = slots[index]
    expect revises == rule and plan.mistakes == [rule] and plan.junction.rules().has(rule)
    expect (plan.junction == junction) == (rule is :zebra | :roundabout | :cycle_lane)
  }
}

const owed_twice = [
  Owed { rule: :zebra, junction: :zebra },
  Owed { rule: :give_way, junction: :t_junction },
]

test "an opening second chance that's missed comes back after the first of the ten" (seed: Int) {
  slots = play(seed, [1], owed_twice)
  expect slots[..4].map(slot => slot.revises) == [:zebra, :give_way, none, :zebra]
  expect slots.size == 13
}

test "an opening second chance avoids the junction of a miss just before it" (seed: Int) {
  var lesson = lesson_owing(owed_twice, seed), rng = random.new(seed)
  lesson.add(:missed(:give_way))
  expect lesson.advance(edit rng) and lesson.scene_count() == 12
  expect lesson.slot.revises == :give_way and lesson.slot.plan.junction != :zebra
}

test "a practice has five scenes for its rule, and every miss in it comes back" (
  rule: Rule,
  seed: Int,
  missed: List<SceneNumber>,
) {
  var rng = random.new(seed)
  slots = play_out(Lesson.practice(rule, edit rng), seed, missed.map(number => Int(number)))
  five = slots.filter(slot => slot.revises is none).map(slot => slot.plan)
  expect five.size == 5 and five.all(plan => plan.junction.rules().has(rule))
  expect five.count(plan => plan.mistakes == [rule]) == 4 and five[0].mistakes == [rule]
  expect five.count(plan => plan.mistakes == []) == 1
  for index in 1..5 {
    is_same = five[index].junction == five[index - 1].junction
    expect is_same == (rule is :zebra | :roundabout | :cycle_lane)
  }

  for index, slot in slots {
    if missed.any(number => number == index + 1) and slot.plan.mistakes != [] {
      expect slots[index + 1..].any(later => later.revises == rule)
    }
  }
}
