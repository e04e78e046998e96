// The game's state, and what the player can do to it. This module knows nothing about the screen.
import random { Rng }
import ./director
import ./lesson { Lesson }
import ./round { Pair, Round, Verdict }

pub type Stage =
  | welcome
  | briefing
  | watching
  | naming(Int?)  // Frozen. It holds the road user who should have waited, once they're named.
  | reviewing(Verdict, frame: Int)
  | scene_over
  | finished

pub type App {
  pub readonly stage: Stage = :welcome,
  pub readonly lesson: Lesson,
  pub readonly round: Round,
  rng: Rng,
}

pub fn App.new(seed: Int) -> App {
  var rng = random.new(seed)
  first = Lesson.new(edit rng)
  round = Round.new(director.stage(first.slot.plan, edit rng))
  App { lesson: first, round, rng }
}

pub fn App.tick(edit self) {
  match @stage {
    :watching if @round.is_over() => @stage = :scene_over
    :watching => if @round.advance() is some(verdict) { @review(verdict) }
    :reviewing(verdict, frame) => @stage = :reviewing(verdict, frame + 1)
    :welcome | :briefing | :naming(_) | :scene_over | :finished => {}
  }
}

pub fn App.carry_on(edit self) {
  match @stage {
    :welcome => @stage = :briefing
    :briefing | :naming(_) | :reviewing(_, _) => @stage = :watching
    :scene_over => @next_scene()
    :finished => self = App.new(@rng.below(Int.max_value()))
    :watching => {}
  }
}

pub fn App.freeze(edit self) {
  if @stage is :watching { @stage = :naming(none) }
}

// Anyone who has appeared can be named, even if they've left by now.
pub fn App.can_name(self, id: Int) -> Bool {
  @stage is :naming(accused) and accused != id and @round.scene.users[id].has_appeared(@round.now)
}

pub fn App.name(edit self, id: Int) {
  require @can_name(id)

  if @stage is :naming(some(accused)) {
    @review(@round.call(Pair { accused, other: id }))
  } else {
    @stage = :naming(id)
  }
}

pub fn App.take_back_name(edit self) {
  if @stage is :naming(_) { @stage = :naming(none) }
}

fn App.review(edit self, verdict: Verdict) {
  @lesson.record(verdict.outcome)
  @stage = :reviewing(verdict, 0)
}

fn App.next_scene(edit self) {
  if @lesson.advance(edit @rng) {
    @round = Round.new(director.stage(@lesson.slot.plan, edit @rng))
    @stage = :briefing
  } else {
    @stage = :finished
  }
}
