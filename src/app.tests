import ./referee { Violation }
import ./scene { Scene }

// Watches a scene from its briefing to its end. An alert player calls each violation at once.
fn App.watch_scene(edit self, is_alert: Bool) {
  violations = referee.violations(@round.scene)
  @carry_on()
  while @stage is not :scene_over {
    @tick()
    if @stage is :reviewing(_, _) { @carry_on() }
    for violation in violations {
      if is_alert and @round.now == violation.moment + 1 {
        @call(violation.offender, violation.victim)
      }
    }
  }
}

fn App.call(edit self, accused: Int, other: Int) {
  @freeze()
  @name(accused)
  @name(other)
  @carry_on()
}

fn App.play_scene(edit self, is_alert: Bool) {
  @watch_scene(is_alert)
  @carry_on()
}

// Plays a lesson from its welcome page, calling nothing in the scenes with these numbers. Returns
// the scenes that weren't second chances.
fn App.play_lesson(edit self, ignored: [Int]) -> List<Scene> {
  var scenes = List<Scene>()
  @carry_on()
  while @stage is :briefing {
    if @lesson.slot.revises is none { scenes.push(@round.scene) }
    @play_scene(is_alert: not ignored.has(@lesson.scene_number))
  }

  scenes
}

test "a miss doesn't change the rest of a seed's scenes" {
  var alert = App.new(7), careless = App.new(7)
  (expected, seen) = (alert.play_lesson([]), careless.play_lesson([1]))
  expect careless.lesson.scene_number == 11
  expect seen.map(played => expected.has(played)) == List.filled(10, true)
}

type SceneNumber = Int where 1 <= it <= 14

test "a seed gives the same ten scenes, lesson after lesson, whatever is missed" (
  seed: Int,
  ignored: List<SceneNumber>,
) {
  var alert = App.new(seed), careless = App.new(seed)
  for _ in 0..2 {
    is_same = alert.play_lesson([]) == careless.play_lesson(ignored.map(number => Int(number)))
    expect is_same
    alert.start_another_lesson()
    careless.start_another_lesson()
  }
}

fn App.owed(self) -> List<Rule> { @record.owed.map(owed => owed.rule) }

// Starts the scene, and stops just after its first violation.
fn App.watch_violation(edit self) -> Violation {
  violation = referee.violations(@round.scene)[0]
  @carry_on()
  while @round.now <= violation.moment { @tick() }
  violation
}

// A new run, at the briefing of its first scene.
fn resumed(kept: Record) -> App {
  var app = App.new(7, kept)
  app.carry_on()
  app
}

fn lights_and_zebra_owed() -> Record {
  var kept = Record.new()
  kept.add(:missed(:lights), :traffic_lights)
  kept.add(:missed(:zebra), :zebra)
  kept
}

test "a seed gives the same ten scenes whatever the record holds" (seed: Int, missed: List<Rule>) {
  var kept = Record.new()
  for rule in missed { kept.add(:missed(rule), :crossroads) }
  var fresh = App.new(seed), returning = App.new(seed, kept)
  is_same = fresh.play_lesson([]) == returning.play_lesson([])
  expect is_same and returning.owed() == []
}

test "a catch doesn't settle what's owed, and reaching the end of its second chance does" {
  var app = resumed(lights_and_zebra_owed())
  violation = app.watch_violation()
  app.call(violation.offender, violation.victim)
  expect app.record.tally(:lights).caught == 1 and app.owed() == [:lights, :zebra]

  app = resumed(app.record)
  app.watch_scene(is_alert: true)
  expect app.owed() == [:zebra] and resumed(app.record).lesson.scene_count() == 11
}

test "a second chance that's missed stays owed, in its place" {
  var app = resumed(lights_and_zebra_owed())
  app.watch_scene(is_alert: false)
  expect app.owed() == [:lights, :zebra]
  expect resumed(app.record).round.scene.junction == :traffic_lights
}

test "a violation isn't a miss while there's still time to call it" {
  var app = resumed(Record.new())
  violation = app.watch_violation()
  while app.round.now < violation.moment + 59 { app.tick() }
  app.ask_to_quit()
  expect app.record == Record.new()
}

test "the record adds up the reports of all its lessons" (seed: Int, ignored: List<SceneNumber>) {
  var app = App.new(seed)
  _ = app.play_lesson(ignored.map(number => Int(number)))
  first = app.lesson
  app.start_another_lesson()
  _ = app.play_lesson([1])
  expect app.owed() == []
  for rule in Rule.all {
    expect app.record.tally(rule).caught == first.caught(rule) + app.lesson.caught(rule)
    expect app.record.tally(rule).missed == first.missed(rule) + app.lesson.missed(rule)
  }
}
