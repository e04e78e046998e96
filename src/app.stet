// The game's state, and what the player can do to it. This module knows nothing about the screen.
import random { Rng }
import ./director { Plan }
import ./fairness
import ./lesson { Lesson }
import ./record { Record }
import ./referee
import ./round { Pair, Round, Verdict }
import ./rules { Rule }

pub type Stage =
  | welcome
  | briefing
  | watching
  | naming(Int?)  // Frozen. It holds the road user who should have waited, once they're named.
  | reviewing(Verdict, frame: Int)
  | scene_over
  | finished
  | progress(Stage)        // It holds the page to go back to.
  | asking_to_quit(Stage)  // It holds the stage to go back to.

// From the first briefing until the report, quitting would lose a lesson.
pub fn Stage.is_in_lesson(self) -> Bool {
  self is :briefing | :watching | :naming(_) | :reviewing(_, _) | :scene_over
}

// The traffic has been started, and is neither frozen nor behind the question.
pub fn Stage.can_watch_again(self) -> Bool { self is :watching | :reviewing(_, _) | :scene_over }

pub type App {
  pub readonly stage: Stage = :welcome,
  pub readonly lesson: Lesson,
  pub readonly round: Round,
  pub readonly record: Record,
  course_rng: Rng,
  second_chance_rng: Rng,  // They have their own, so that a miss changes no other scene.
  practice_rng: Rng,       // It lasts from lesson to lesson, so that no two practices are alike.
  lesson_seed: Int,        // The seed of the first lesson that hasn't been finished.
}
  // The scene on the screen is fair, and has the mistakes that the lesson asked for.
  claim fairness.is_fair(@round.scene)
  claim every rule in @lesson.plan.mistakes {
    referee.violations(@round.scene).any(violation => violation.rule == rule)
  }

  // A second chance has a move that breaks its rule and no other.
  claim if @lesson.plan.second_chance is some(rule) {
    director.is_broken_alone(rule, referee.violations(@round.scene))
  }

  // The player only leaves a scene once it's over, and the lesson once it has no second chance to
  // come.
  claim if @stage is :scene_over | :finished { @round.is_over() }
  claim every rule: Rule {
    if @stage is :finished { not @lesson.brings_back(rule) }
  }

  // The progress page covers the welcome page or a report.
  claim if @stage is :progress(page) {
    page is :welcome or (page is :finished and @round.is_over())
  }
  claim every rule: Rule {
    if @stage is :progress(:finished) { not @lesson.brings_back(rule) }
  }

  // Every miss comes back in this lesson, and is owed in the record.
  claim every violation in referee.violations(@round.scene) {
    if @round.is_missed(violation) {
      @lesson.brings_back(violation.rule) and @record.owes(violation.rule)
    }
  }

  // Nothing takes a kind off what's owed but the end of a second chance for it, in which it was
  // caught, and wasn't missed.
  claim every pub method {
    every rule: Rule {
      if (old self).record.owes(rule) and not @record.owes(rule) {
        @stage is :scene_over
          and @lesson.plan.second_chance == rule
          and @round.has_caught_kind(rule)
          and referee.violations(@round.scene)
            .all(violation => violation.rule != rule or not @round.is_missed(violation))
      }
    }
  }

  // The question interrupts a lesson, and nothing changes until the player goes back to it.
  claim if @stage is :asking_to_quit(interrupted) {
    interrupted.is_in_lesson() and if interrupted is :scene_over { @round.is_over() }
  }

  claim every pub method except [go_back] {
    if old @stage is :asking_to_quit(_) { identical(self, old self) }
  }

// This kind of mistake is in the present scene, or a later one is a second chance for it.
spec fn App.has_or_brings_back(self, rule: Rule) -> Bool {
  @lesson.brings_back(rule)
    or referee.violations(@round.scene).any(violation => violation.rule == rule)
}

spec fn App.catches(self) -> Int { Rule.all.sum(rule => @lesson.caught(rule)) }

spec fn App.recorded_catches(self) -> Int { Rule.all.sum(rule => @record.tally(rule).caught) }

pub fn App.new(seed: Int, take record: Record = Record.new()) -> App {
  // Whatever the record is owed comes back in the next lesson.
  claim identical(result.record, old record)
  claim every rule: Rule {
    if (old record).owes(rule) { result.has_or_brings_back(rule) }
  }

  var course_rng = random.new(seed), second_chance_rng = random.stream(seed, 1)
  lesson = Lesson.new(record.owed, edit course_rng, edit second_chance_rng)
  round = round_for(lesson.plan, edit course_rng, edit second_chance_rng)
  practice_rng = random.stream(seed, 2)
  App { lesson, round, record, course_rng, second_chance_rng, practice_rng, lesson_seed: seed }
}

pub fn App.tick(edit self) {
  // Waiting never cancels a second chance.
  claim every rule: Rule {
    if (old self).lesson.brings_back(rule) { @lesson.brings_back(rule) }
  }

  match @stage {
    :watching if @round.is_over() => @end_scene()
    :watching => if @round.advance() is some(verdict) {
      @stage = review(edit @lesson, edit @record, verdict)
    }
    :reviewing(verdict, frame) => @stage = :reviewing(verdict, frame + 1)
    :welcome | :briefing | :naming(_) | :scene_over | :finished => {}
    :progress(_) | :asking_to_quit(_) => {}
  }
}

pub fn App.carry_on(edit self) {
  // Any violation that wasn't caught has its kind brought back, and the lesson goes on until it is.
  claim every violation in referee.violations((old self).round.scene) {
    if old @stage is :scene_over and not (old self).round.is_caught(violation) {
      @stage is :briefing and @has_or_brings_back(violation.rule)
    }
  }

  claim every rule: Rule {
    if (old self).lesson.brings_back(rule) {
      @lesson.brings_back(rule)
        or (old @stage is :scene_over and @stage is :briefing and @has_or_brings_back(rule))
    }
  }

  // However often the player carries on, no score is lost, and the report stays.
  claim @lesson.outcomes == old @lesson.outcomes and identical(@record, old @record)
  claim if old @stage is :finished { @stage is :finished }

  match @stage {
    :welcome => @stage = :briefing
    :briefing | :naming(_) | :reviewing(_, _) => @stage = :watching
    :scene_over => @next_scene()
    :watching | :finished | :progress(_) | :asking_to_quit(_) => {}
  }
}

pub fn App.watch_again(edit self) {
  // It goes back to the briefing, with the same traffic at the tick where it first began.
  claim if old @stage is :watching | :reviewing(_, _) | :scene_over {
    @stage is :briefing
      and @round.scene == old @round.scene
      and if Round.new(@round.scene) returns fresh { @round.now == fresh.now }
  } else {
    identical(self, old self)
  }

  // The score, the record and all that decides the later scenes are left as they were.
  claim identical(self, App { ..old self, stage: @stage, round: @round })

  // No pair can be counted twice this way, and none that's still to be caught is lost.
  claim every pair: Pair { @round.is_counted(pair) == (old self).round.is_counted(pair) }
  claim every violation in referee.violations(@round.scene) {
    @round.is_caught(violation) == (old self).round.is_caught(violation)
      and @round.is_missed(violation) == (old self).round.is_missed(violation)
  }

  if @stage.can_watch_again() {
    @round.rewind()
    @stage = :briefing
  }
}

pub fn App.start_another_lesson(edit self) {
  if @stage is :finished {
    self = App { ..App.new(@lesson_seed, @record), practice_rng: @practice_rng }
  }
}

pub fn App.show_progress(edit self) {
  if @stage is :welcome | :finished { @stage = :progress(@stage) }
}

pub fn App.practise(edit self, rule: Rule) {
  // A practice can't cut a lesson short, or another practice.
  claim if (old @stage).is_in_lesson() { identical(self, old self) }

  if @stage is not :progress(_) { return }
  @course_rng = random.new(@practice_rng.next())
  @second_chance_rng = random.new(@practice_rng.next())
  @lesson = Lesson.practice(rule, edit @course_rng)
  @round = round_for(@lesson.plan, edit @course_rng, edit @second_chance_rng)
  @stage = :briefing
}

pub fn App.freeze(edit self) {
  if @stage is :watching { @stage = :naming(none) }
}

// Anyone who has appeared can be named, even if they've left by now.
pub fn App.can_name(self, id: Int) -> Bool {
  @stage is :naming(accused) and accused != id and @round.scene.users[id].has_appeared(@round.now)
}

pub fn App.name(edit self, id: Int) {
  require @can_name(id)

  // The second name adds to the score just when the two make a real violation that's still open.
  claim if old @stage is :naming(some(accused)) {
    users = @round.scene.users
    is_real = referee.takes_right_of_way(users[accused], users[id], @round.now)
    is_open = not (old self).round.is_counted(Pair { accused, other: id })
    earned = if is_real and is_open { 1 } else { 0 }
    @catches() == (old self).catches() + earned
      and @recorded_catches() == (old self).recorded_catches() + earned
  }

  // No call cancels a second chance.
  claim every rule: Rule {
    if (old self).lesson.brings_back(rule) { @lesson.brings_back(rule) }
  }

  if @stage is :naming(some(accused)) {
    @stage = review(edit @lesson, edit @record, @round.call(Pair { accused, other: id }))
  } else {
    @stage = :naming(id)
  }
}

pub fn App.take_back_name(edit self) {
  if @stage is :naming(_) { @stage = :naming(none) }
}

pub fn App.ask_to_quit(edit self) {
  claim if (old @stage).is_in_lesson() { @stage == :asking_to_quit(old @stage) }
  claim identical(self, App { ..old self, stage: @stage })

  if @stage.is_in_lesson() { @stage = :asking_to_quit(@stage) }
}

pub fn App.go_back(edit self) {
  claim if old @stage is :asking_to_quit(before) | :progress(before) { @stage == before }
  claim identical(self, App { ..old self, stage: @stage })

  if @stage is :asking_to_quit(before) | :progress(before) { @stage = before }
}

fn review(edit lesson: Lesson, edit record: Record, verdict: Verdict) -> Stage {
  // A catch adds one to the score and to the record, and no other verdict does.
  spec earned = if verdict.outcome is :caught(_) { 1 } else { 0 }
  claim Rule.all.sum(rule => lesson.caught(rule))
    == Rule.all.sum(rule => (old lesson).caught(rule)) + earned
  claim Rule.all.sum(rule => record.tally(rule).caught)
    == Rule.all.sum(rule => (old record).tally(rule).caught) + earned

  lesson.add(verdict.outcome)
  record.add(verdict.outcome, lesson.plan.junction)
  :reviewing(verdict, 0)
}

fn App.end_scene(edit self) {
  proved require @stage is :watching and @round.is_over()

  @stage = :scene_over
  if @lesson.plan.second_chance is some(rule) and not @round.has_missed_kind(rule) {
    @record.settle(rule)
  }
}

fn App.next_scene(edit self) {
  proved require @stage is :scene_over

  if @lesson.advance(edit @second_chance_rng) {
    @round = round_for(@lesson.plan, edit @course_rng, edit @second_chance_rng)
    @stage = :briefing
  } else {
    if @lesson.practises is none { @lesson_seed = @course_rng.below(Int.max_value()) }
    @stage = :finished
  }
}

fn round_for(plan: Plan, edit course_rng: Rng, edit second_chance_rng: Rng) -> Round {
  edit rng = if plan.second_chance is none { course_rng } else { second_chance_rng }
  Round.new(director.stage(plan, edit rng))
}
