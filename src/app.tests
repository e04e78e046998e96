import crc
import ./histories { missed, record_of }
import ./junction { Junction }
import ./referee { Violation }
import ./scene { Scene }

type SceneNumber = Int where 1 <= it <= 14

const lights_and_zebra_owed =
  record_of([missed(:lights, at: :traffic_lights), missed(:zebra, at: :zebra)])

// A new run, at the briefing of its first scene.
fn resumed(kept: Record, seed: Int = 7) -> App {
  var app = App.new(seed, kept)
  app.carry_on()
  app
}

// At the briefing of a new run's second chance for this kind of mistake.
fn second_chance(rule: Rule, seed: Int, missed_at: Junction = :t_junction) -> App {
  resumed(record_of([missed(rule, at: missed_at)]), seed)
}

fn App.owed(self) -> List<Rule> { @record.owed.map(owed => owed.rule) }

fn App.begin_practice(edit self, rule: Rule) {
  @show_progress()
  @practise(rule)
}

// Starts the scene, and stops just after its first violation.
fn App.watch_violation(edit self) -> Violation {
  violation = referee.violations(@round.scene)[0]
  @carry_on()
  while @round.now <= violation.moment { @tick() }
  violation
}

// Watches a scene from its briefing to its end. An alert player calls each violation at once.
fn App.watch_scene(edit self, is_alert: Bool) {
  @watch_calling(if is_alert { referee.violations(@round.scene) } else { [] })
}

fn App.watch_calling(edit self, violations: [Violation]) {
  @carry_on()
  while @stage is not :scene_over {
    @tick()
    if @stage is :reviewing(_, _) { @carry_on() }
    for violation in violations {
      if @round.now == violation.moment + 1 { @call(violation.offender, violation.victim) }
    }
  }
}

fn App.call(edit self, accused: Int, other: Int) {
  @freeze()
  @name(accused)
  @name(other)
  @carry_on()
}

fn App.play_scene(edit self, is_alert: Bool) {
  @watch_scene(is_alert)
  @carry_on()
}

// Plays a lesson from its welcome page, or a practice, calling nothing in the scenes with these
// numbers. Returns the scenes that weren't second chances.
fn App.play_lesson(edit self, ignored: [Int]) -> List<Scene> {
  var scenes = List<Scene>()
  if @stage is :welcome { @carry_on() }
  while @stage is :briefing {
    if @lesson.plan.second_chance is none { scenes.push(@round.scene) }
    @play_scene(is_alert: not ignored.has(@lesson.scene_number))
  }

  scenes
}

// Seeds

test "a miss doesn't change the rest of a seed's scenes" {
  var alert = App.new(7), careless = App.new(7)
  (expected, seen) = (alert.play_lesson([]), careless.play_lesson([1]))
  expect careless.lesson.scene_number == 11
  expect seen.map(played => expected.has(played)) == List.filled(10, true)
}

test "a seed gives the same ten scenes, lesson after lesson, whatever is missed" (
  seed: Int,
  ignored: List<SceneNumber>,
) {
  var alert = App.new(seed), careless = App.new(seed)
  for _ in 0..2 {
    is_same = alert.play_lesson([]) == careless.play_lesson(ignored.map(number => Int(number)))
    expect is_same
    alert.start_another_lesson()
    careless.start_another_lesson()
  }
}

test "a seed gives the same ten scenes whatever the record holds" (seed: Int, owed: List<Rule>) {
  kept = record_of(owed.map(rule => missed(rule)))
  var fresh = App.new(seed), returning = App.new(seed, kept)
  is_same = fresh.play_lesson([]) == returning.play_lesson([])
  expect is_same and returning.owed() == []
}

test "practising uses up none of a seed's lessons, and each practice is new" (seed: Int) {
  var plain = App.new(seed), keen = App.new(seed), practices = List<List<Scene>>()
  for _ in 0..2 {
    for _ in 0..2 {
      keen.begin_practice(:give_way)
      scenes = keen.play_lesson([2])
      is_new = not practices.has(scenes)
      expect is_new
      practices.push(scenes)
      keen.start_another_lesson()
    }

    is_same = plain.play_lesson([]) == keen.play_lesson([])
    expect is_same
    plain.start_another_lesson()
  }
}

fn fingerprint(scenes: [Scene]) -> Text {
  moves = scenes.flat_map(played => played.users.map(user => "{played.junction} {user}"))
  crc.crc32(0, moves.join("\n")).hex(8)
}

// Both samples have a scene whose every mistake breaks two rules at once.
test "a seed's ten scenes, and a practice's five, are those that it has always had" {
  var lessons = List<Scene>(), practices = List<Scene>()
  for seed in 0..30 {
    var app = App.new(seed)
    lessons.append(app.play_lesson([1]))
    app.begin_practice(if seed % 2 == 0 { :give_way } else { :right_turn })
    practices.append(app.play_lesson([1]))
  }

  expect fingerprint(lessons) == "8ff153f0" and fingerprint(practices) == "21a52a59"
}

test "a seed's second chances are those that it has always had, and come when they always have" {
  var scenes = List<Scene>()
  for seed in 0..10 {
    var app = resumed(lights_and_zebra_owed, seed)
    while app.stage is :briefing {
      scenes.push(app.round.scene)
      app.play_scene(is_alert: app.lesson.scene_number > 6 + seed)
    }
  }

  expect fingerprint(scenes) == "e0ff8dd2"
}

// Results

test "a violation isn't a miss while there's still time to call it" {
  var app = resumed(Record.new())
  violation = app.watch_violation()
  while app.round.now < violation.moment + 59 { app.tick() }
  app.ask_to_quit()
  expect app.record == Record.new()
}

test "a swapped call is a miss, in the lesson and in the record, and a wrong call isn't" {
  var app = resumed(Record.new(), seed: 1)
  Violation { offender, victim, .. } = app.watch_violation()
  app.call(victim, offender)
  while not app.round.scene.users[2].has_appeared(app.round.now) { app.tick() }
  app.call(offender, 2)
  expect app.lesson.outcomes == [:missed(:give_way), :wrong] and app.lesson.scene_count() == 11
  expect app.record == record_of([missed(:give_way, at: :t_junction)])
}

test "the record adds up the reports of all its lessons" (seed: Int, ignored: List<SceneNumber>) {
  var app = App.new(seed)
  _ = app.play_lesson(ignored.map(number => Int(number)))
  first = app.lesson
  app.start_another_lesson()
  _ = app.play_lesson([1])
  expect app.owed() == []
  for rule in Rule.all {
    expect app.record.tally(rule).caught == first.caught(rule) + app.lesson.caught(rule)
    expect app.record.tally(rule).missed == first.missed(rule) + app.lesson.missed(rule)
  }
}

// Second chances

test "a catch doesn't settle what's owed, and reaching the end of its second chance does" {
  var app = resumed(lights_and_zebra_owed)
  violation = app.watch_violation()
  app.call(violation.offender, violation.victim)
  expect app.record.tally(:lights).caught == 1 and app.owed() == [:lights, :zebra]

  app = resumed(app.record)
  app.watch_scene(is_alert: true)
  expect app.owed() == [:zebra] and resumed(app.record).lesson.scene_count() == 11
}

test "a second chance that's missed stays owed, in its place" {
  var app = resumed(lights_and_zebra_owed)
  app.watch_scene(is_alert: false)
  expect app.owed() == [:lights, :zebra]
  expect resumed(app.record).round.scene.junction == :traffic_lights
}

// The scene's violations, with those of each move together.
fn App.moves(self) -> List<List<Violation>> {
  referee.violations(@round.scene).group_by(each => (each.offender, each.moment)).values()
}

// Seeds whose first try at a second chance for Give way only breaks it along with another rule.
const mixed_move_seeds = [123, 274, 312, 365]

test "catching only moves that break another rule too leaves a second chance owed" {
  var app = second_chance(:give_way, each(mixed_move_seeds))
  others = referee.violations(app.round.scene).filter(violation => violation.rule != :give_way)
  app.watch_calling(each(others, []))
  expect app.owed().has(:give_way) and app.lesson.missed(:give_way) > 0
}

test "catching every move of a second chance catches its kind, whichever victims are named" {
  var app = second_chance(:give_way, each(mixed_move_seeds))
  app.watch_calling(app.moves().map(victims => each(victims)))
  expect app.record.tally(:give_way).caught > 0 and app.owed() == []
  expect app.lesson.outcomes.all(outcome => outcome is :caught(_))
}

// For each move in turn, a choice picks one of its victims to name, or nobody.
test "a second chance is settled by catching every move, and only by a catch of its kind" (
  rule: Rule,
  missed_at: Junction,
  seed: Int,
  choices: [u8?; 4],
) {
  var app = second_chance(rule, seed, missed_at), calls = List<Violation>()
  moves = app.moves()
  expect moves.any(victims => victims.all(violation => violation.rule == rule))
  for index, victims in moves {
    if choices[index % choices.size] is some(choice) { calls.push(victims[choice % victims.size]) }
  }

  app.watch_calling(calls)
  tally = app.record.tally(rule)
  if calls.size == moves.size { expect not app.record.owes(rule) }
  expect if app.record.owes(rule) { tally.missed > 1 } else { tally.caught > 0 }
}

// Practices

test "misses in two practices, each left early, open the next lesson in that order" (seed: Int) {
  var kept = Record.new(), places = List<Junction>()
  for rule in [Rule.lights, :zebra] {
    var app = App.new(seed, kept)
    app.begin_practice(rule)
    places.push(app.round.scene.junction)
    violations = referee.violations(app.round.scene)
    violation = violations.first_where(each => each.rule == rule) else panic("it wasn't staged")
    app.carry_on()
    while app.round.now <= violation.moment {
      app.tick()
      for other in violations {
        if other.rule != rule and app.round.now == other.moment + 1 {
          app.call(other.offender, other.victim)
        }
      }

      if app.stage is :reviewing(_, _) { app.carry_on() }
    }

    app.call(violation.victim, violation.offender)
    kept = app.record
  }

  var app = resumed(kept)
  expect (app.lesson.plan.second_chance, app.lesson.scene_count()) == (:lights, 12)
  expect app.round.scene.junction != places[0]
  app.play_scene(is_alert: true)
  expect app.lesson.plan.second_chance == :zebra
}

// At the briefing of a Turning right practice whose first scene also has a Give way violation.
fn practice_with_a_surprise() -> App {
  for seed in 0..1000 {
    var app = App.new(seed)
    app.begin_practice(:right_turn)
    if referee.violations(app.round.scene).any(each => each.rule == :give_way) { return app }
  }

  panic("no such scene was found")
}

test "in a practice, another kind of violation is caught under its own rule" {
  var app = practice_with_a_surprise()
  app.watch_scene(is_alert: true)
  expect app.lesson.caught(:give_way) == 1 and app.record.tally(:give_way).caught == 1
}

test "in a practice, another kind of violation that's missed comes back before it ends" {
  var app = practice_with_a_surprise(), brought_back = List<Rule>()
  app.play_scene(is_alert: false)
  expect app.record.owes(:give_way)
  while app.stage is :briefing {
    if app.lesson.plan.second_chance is some(rule) { brought_back.push(rule) }
    app.play_scene(is_alert: true)
  }

  expect brought_back.has(:give_way) and app.owed() == []
}

// Watching again

test "watching again doesn't take back a miss in a second chance, or count it twice" {
  var app = resumed(lights_and_zebra_owed)
  app.watch_scene(is_alert: false)
  (kept, scene_count) = (copy app.record, app.lesson.scene_count())
  app.watch_again()
  app.watch_scene(is_alert: each(true, false))
  expect app.record == kept and app.owed() == [:lights, :zebra]
  expect app.lesson.scene_count() == scene_count and app.lesson.brings_back(:lights)
}

test "a second chance that's settled stays so, though it's watched again without a call" {
  var app = resumed(lights_and_zebra_owed)
  app.watch_scene(is_alert: true)
  kept = copy app.record
  app.watch_again()
  app.watch_scene(is_alert: false)
  expect app.record == kept and app.owed() == [:zebra] and app.lesson.scene_count() == 12
}

// At the briefing of a second chance for Give way, whose one mistake wrongs two road users.
fn second_chance_with_two_victims() -> App {
  for seed in 0..1000 {
    app = second_chance(:give_way, seed)
    if referee.violations(app.round.scene) is [one, other]
        and (one.offender, one.moment, one.rule) == (other.offender, other.moment, other.rule) {
      return app
    }
  }

  panic("no such scene was found")
}

test "a kind that's missed after its second chance was settled is owed again" {
  var app = second_chance_with_two_victims()
  second = referee.violations(app.round.scene)[1]
  first = app.watch_violation()
  app.call(first.offender, first.victim)
  while app.stage is :watching { app.tick() }
  expect app.owed() == []

  app.watch_again()
  _ = app.watch_violation()
  app.call(second.victim, second.offender)
  while app.stage is :watching { app.tick() }
  expect app.stage is :scene_over
    and app.owed() == [:give_way]
    and app.lesson.brings_back(:give_way)
}

// Starts the scene, lets up to this many ticks go by with no call, and goes back to its briefing.
fn App.glance(edit self, ticks: Int) {
  @carry_on()
  for _ in 0..ticks { @tick() }
  @watch_again()
}

test "watching again changes no scene that follows, and no result" (
  seed: Int,
  ignored: List<SceneNumber>,
  ticks: u8,
) {
  var once = resumed(lights_and_zebra_owed, seed)
  if each(false, true) {
    once = App.new(seed)
    once.begin_practice(:give_way)
  }

  var again = copy once
  while once.stage is :briefing {
    is_alert = not ignored.any(number => number == once.lesson.scene_number)
    once.play_scene(is_alert)

    // No violation's six seconds can be up in the first glance.
    again.glance(ticks % 60)
    again.watch_scene(is_alert)
    again.watch_again()
    again.glance(ticks)
    again.play_scene(is_alert: false)
    is_same = (again.stage, again.round.scene, again.lesson.plan, again.record)
      == (once.stage, once.round.scene, once.lesson.plan, once.record)
    expect is_same and again.lesson.scene_count() == once.lesson.scene_count()
  }

  once.start_another_lesson()
  again.start_another_lesson()
  is_same = again.play_lesson([]) == once.play_lesson([])
  expect is_same
}
