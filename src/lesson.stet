// The series of scenes. A course goes through the junctions, or practises one rule, and each kind
// of mistake that's missed is owed a scene of its own.
import random { Rng }
import ./director { Plan }
import ./junction { Junction }
import ./record { Owed }
import ./round { Outcome }
import ./rules { Rule }

// `revises` is the missed kind of mistake that the scene brings back.
pub data Slot { plan: Plan, revises: Rule? = none }

// A missed kind of mistake, and the scene that it was missed in, which is none if that was before
// this lesson.
data Debt { rule: Rule, scene_number: Int?, junction: Junction }

pub type Lesson {
  pub readonly practises: Rule? = none,
  pub readonly slot: Slot,
  pub readonly scene_number: Int = 1,
  pub readonly outcomes: List<Outcome> = [],
  course: List<Plan>,
  debts: List<Debt> = [],
}
  // A second chance has the mistake that it's for, in a move that can't be caught as another kind.
  claim if @slot.revises is some(rule) {
    @slot.plan.mistakes.has(rule) and @slot.plan.lone_rule == rule
  }

// Each of these brings in a new rule or a new kind of junction.
const introductions: List<(Junction, Rule)> = [
  (:t_junction, :give_way),
  (:zebra, :zebra),
  (:crossroads, :right_turn),
  (:roundabout, :roundabout),
  (:cycle_lanes, :cycle_lane),
  (:traffic_lights, :lights),
  (:pelican, :lights),
]

// It opens with a second chance for each kind that's `owed`.
pub fn Lesson.new(owed: [Owed], edit rng: Rng, edit revision_rng: Rng) -> Lesson {
  // No second chance is dropped between one lesson and the next, and none is made up.
  claim every each in owed {
    result.owes(each.rule) or result.slot.plan.mistakes.has(each.rule)
  }

  claim every rule: Rule {
    if result.owes(rule) { owed.any(each => each.rule == rule) }
  }

  var course = introductions.map(((place, rule)) => Plan { junction: place, mistakes: [rule] })

  // The player can't count on exactly one mistake in each scene.
  quiet = rng.between(1, course.size - 1)
  course.insert(quiet + 1, Plan { junction: course[rng.below(quiet + 1)].junction, mistakes: [] })
  for place in rng.sample([Junction.zebra, :crossroads, :cycle_lanes, :traffic_lights], 2) {
    course.push(Plan { junction: place, mistakes: rng.sample(place.rules(), rng.between(1, 2)) })
  }

  var debts =
    owed.map(each => Debt { rule: each.rule, scene_number: none, junction: each.junction })
  slot = if debts.is_empty() {
    Slot { plan: course.remove(0) }
  } else {
    revision(debts.remove(0), edit revision_rng)
  }

  Lesson { slot, course, debts }
}

const practice_scenes = 5

pub fn Lesson.practice(rule: Rule, edit rng: Rng) -> Lesson {
  quiet = rng.between(1, practice_scenes - 1)
  var course = List<Plan>()
  for index in 0..practice_scenes {
    place = junction_for(rule, avoided: course.last()?.junction, rng: edit rng)
    course.push(Plan { junction: place, mistakes: if index == quiet { [] } else { [rule] } })
  }

  first = course.remove(0)
  Lesson { practises: rule, slot: Slot { plan: first }, course }
}

// How many scenes there will be, if nothing more is missed.
pub fn Lesson.scene_count(self) -> Int { @scene_number + @course.size + @debts.size }

pub fn Lesson.owes(self, rule: Rule) -> Bool { @debts.any(debt => debt.rule == rule) }

pub fn Lesson.add(edit self, outcome: Outcome) {
  claim every rule: Rule {
    @owes(rule) == ((old self).owes(rule) or outcome == :missed(rule))
  }

  @outcomes.push(outcome)
  if outcome is :missed(rule) {
    place = @slot.plan.junction
    match @debts.find_where(debt => debt.rule == rule) {
      some(index) => if @debts[index].scene_number is none { @debts[index].junction = place }
      none => @debts.push(Debt { rule, scene_number: @scene_number, junction: place })
    }
  }
}

// Moves on to the next scene, or returns false if the lesson is over.
pub fn Lesson.advance(edit self, edit rng: Rng) -> Bool {
  // The lesson can't end while a kind of mistake is owed, and only a scene with it pays the debt.
  claim every rule: Rule {
    if (old self).owes(rule) { result and (@owes(rule) or @slot.plan.mistakes.has(rule)) }
  }

  // It does move on, and adds no scenes of its own, so a player who misses nothing gets to the end.
  claim @scene_count() == (old self).scene_count()
  claim result == (old @scene_number < @scene_count())
  claim if result { @scene_number == old @scene_number + 1 }

  if @is_revision_due() {
    @slot = revision(@debts.remove(0), edit rng)
  } else if @course.is_empty() {
    return false
  } else {
    @slot = Slot { plan: @course.remove(0) }
  }

  @scene_number += 1
  true
}

// What was owed from before comes first. Then, while the course lasts, one of its scenes comes
// between a miss and its revision, and between any two revisions.
fn Lesson.is_revision_due(self) -> Bool {
  oldest = @debts.first() else return false
  missed_in = oldest.scene_number else return true
  @course.is_empty() or (missed_in < @scene_number and @slot.revises is none)
}

fn revision(debt: Debt, edit rng: Rng) -> Slot {
  place = junction_for(debt.rule, avoided: debt.junction, rng: edit rng)
  plan = Plan { junction: place, mistakes: [debt.rule], lone_rule: debt.rule }
  Slot { plan, revises: debt.rule }
}

// A junction where the rule applies, which is only the avoided one if there's no other.
fn junction_for(rule: Rule, avoided: Junction?, edit rng: Rng) -> Junction {
  places = Junction.all.filter(place => place.rules().has(rule))
  rng.choice(places.filter(place => place != avoided)) else places[0]
}

pub fn Lesson.caught(self, rule: Rule) -> Int {
  @outcomes.count(outcome => outcome == :caught(rule))
}

pub fn Lesson.missed(self, rule: Rule) -> Int {
  @outcomes.count(outcome => outcome == :missed(rule))
}

pub fn Lesson.wrong_calls(self) -> Int { @outcomes.count(outcome => outcome is :wrong) }
