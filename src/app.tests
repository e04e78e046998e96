import ./scene { Scene }

// Plays a scene from its briefing. An alert player calls each violation as soon as it happens.
fn App.play_scene(edit self, is_alert: Bool) {
  violations = referee.violations(@round.scene)
  @carry_on()
  while @stage is not :scene_over {
    @tick()
    if @stage is :reviewing(_, _) { @carry_on() }
    for violation in violations {
      if is_alert and @round.now == violation.moment + 1 {
        @freeze()
        @name(violation.offender)
        @name(violation.victim)
        @carry_on()
      }
    }
  }

  @carry_on()
}

// Plays a lesson from its welcome page, calling nothing in the scenes with these numbers. Returns
// the scenes that weren't second chances.
fn App.play_lesson(edit self, ignored: [Int]) -> List<Scene> {
  var scenes = List<Scene>()
  @carry_on()
  while @stage is :briefing {
    if @lesson.slot.revises is none { scenes.push(@round.scene) }
    @play_scene(is_alert: not ignored.has(@lesson.scene_number))
  }

  scenes
}

test "a miss doesn't change the rest of a seed's scenes" {
  var alert = App.new(7), careless = App.new(7)
  (expected, seen) = (alert.play_lesson([]), careless.play_lesson([1]))
  expect careless.lesson.scene_number == 11
  expect seen.map(played => expected.has(played)) == List.filled(10, true)
}

type SceneNumber = Int where 1 <= it <= 14

test "a seed gives the same ten scenes, lesson after lesson, whatever is missed" (
  seed: Int,
  ignored: List<SceneNumber>,
) {
  var alert = App.new(seed), careless = App.new(seed)
  for _ in 0..2 {
    is_same = alert.play_lesson([]) == careless.play_lesson(ignored.map(number => Int(number)))
    expect is_same
    alert.start_another_lesson()
    careless.start_another_lesson()
  }
}
