// The series of scenes. A course goes through the junctions, or practises one rule, and each kind
// of mistake that's missed comes back in a second chance.
import random { Rng }
import ./director { Plan }
import ./junction { Junction }
import ./record { SecondChance }
import ./round { Outcome }
import ./rules { Rule }

pub type Lesson {
  pub readonly practises: Rule? = none,
  pub readonly plan: Plan,  // The present scene's.
  pub readonly scene_number: Int = 1,
  pub readonly outcomes: List<Outcome> = [],
  course: List<Plan>,
  opening: List<SecondChance> = [],  // What the record was owed, which comes before the course.
  later: List<SecondChance> = [],    // What has been missed in this lesson, oldest first.
  is_interlude: Bool = false,        // The first of `later` is only waiting for this scene to end.
}
  // A second chance has the mistake that it's for, and is never one of the course's scenes.
  claim if @plan.second_chance is some(rule) { @plan.mistakes.has(rule) }
  claim every plan in @course { plan.second_chance is none }

// Each of these brings in a new rule or a new kind of junction.
const introductions: List<(Junction, Rule)> = [
  (:t_junction, :give_way),
  (:zebra, :zebra),
  (:crossroads, :right_turn),
  (:roundabout, :roundabout),
  (:cycle_lanes, :cycle_lane),
  (:traffic_lights, :lights),
  (:pelican, :lights),
]

// It opens with a second chance for each kind that's `owed`.
pub fn Lesson.new(owed: [SecondChance], edit rng: Rng, edit second_chance_rng: Rng) -> Lesson {
  // No second chance is dropped between one lesson and the next, and none is made up.
  claim every each in owed {
    result.brings_back(each.rule) or result.plan.mistakes.has(each.rule)
  }

  claim every rule: Rule {
    if result.brings_back(rule) { owed.any(each => each.rule == rule) }
  }

  var course = introductions.map(((place, rule)) => Plan { junction: place, mistakes: [rule] })

  // The player can't count on exactly one mistake in each scene.
  quiet = rng.between(1, course.size - 1)
  course.insert(quiet + 1, Plan { junction: course[rng.below(quiet + 1)].junction, mistakes: [] })
  for place in rng.sample([Junction.zebra, :crossroads, :cycle_lanes, :traffic_lights], 2) {
    course.push(Plan { junction: place, mistakes: rng.sample(place.rules(), rng.between(1, 2)) })
  }

  var opening = copy owed
  plan = if opening.is_empty() {
    course.remove(0)
  } else {
    plan_for(opening.remove(0), edit second_chance_rng)
  }

  Lesson { plan, course, opening }
}

const practice_scenes = 5

pub fn Lesson.practice(rule: Rule, edit rng: Rng) -> Lesson {
  quiet = rng.between(1, practice_scenes - 1)
  var course = List<Plan>()
  for index in 0..practice_scenes {
    place = junction_for(rule, avoided: course.last()?.junction, rng: edit rng)
    course.push(Plan { junction: place, mistakes: if index == quiet { [] } else { [rule] } })
  }

  first = course.remove(0)
  Lesson { practises: rule, plan: first, course }
}

// How many scenes there will be, if nothing more is missed.
pub fn Lesson.scene_count(self) -> Int {
  @scene_number + @opening.size + @course.size + @later.size
}

// Whether a scene after the present one is a second chance for this kind of mistake.
pub fn Lesson.brings_back(self, rule: Rule) -> Bool {
  @opening.any(chance => chance.rule == rule) or @later.any(chance => chance.rule == rule)
}

pub fn Lesson.add(edit self, outcome: Outcome) {
  claim every rule: Rule {
    @brings_back(rule) == ((old self).brings_back(rule) or outcome == :missed(rule))
  }

  @outcomes.push(outcome)
  :missed(rule) = outcome else return
  chance = SecondChance { rule, junction: @plan.junction }

  // The opening follows the record, which keeps a kind's latest miss. So its second chance avoids
  // the same junction whether the player goes on now, or quits and starts again.
  if @opening.find_where(each => each.rule == rule) is some(index) { @opening[index] = chance }
  if not @brings_back(rule) { @later.push(chance) }
}

// Moves on to the next scene, or returns false if the lesson is over.
pub fn Lesson.advance(edit self, edit rng: Rng) -> Bool {
  // The lesson can't end before a second chance has come, and that scene has its kind of mistake.
  claim every rule: Rule {
    if (old self).brings_back(rule) { result and (@brings_back(rule) or @plan.mistakes.has(rule)) }
  }

  // It does move on, and adds no scenes of its own, so a player who misses nothing gets to the end.
  claim @scene_count() == (old self).scene_count()
  claim result == (old @scene_number < @scene_count())
  claim if result { @scene_number == old @scene_number + 1 }

  // While the course lasts, one of its scenes comes between a miss and its second chance, and
  // between any two of those.
  if not @opening.is_empty() {
    @plan = plan_for(@opening.remove(0), edit rng)
  } else if not @later.is_empty() and (@is_interlude or @course.is_empty()) {
    @plan = plan_for(@later.remove(0), edit rng)
    @is_interlude = false
  } else if not @course.is_empty() {
    @plan = @course.remove(0)
    @is_interlude = not @later.is_empty()
  } else {
    return false
  }

  @scene_number += 1
  true
}

fn plan_for(chance: SecondChance, edit rng: Rng) -> Plan {
  place = junction_for(chance.rule, avoided: chance.junction, rng: edit rng)
  Plan { junction: place, mistakes: [chance.rule], second_chance: chance.rule }
}

// A junction where the rule applies, which is only the avoided one if there's no other.
fn junction_for(rule: Rule, avoided: Junction?, edit rng: Rng) -> Junction {
  places = Junction.all.filter(place => place.rules().has(rule))
  rng.choice(places.filter(place => place != avoided)) else places[0]
}

pub fn Lesson.caught(self, rule: Rule) -> Int {
  @outcomes.count(outcome => outcome == :caught(rule))
}

pub fn Lesson.missed(self, rule: Rule) -> Int {
  @outcomes.count(outcome => outcome == :missed(rule))
}

pub fn Lesson.wrong_calls(self) -> Int { @outcomes.count(outcome => outcome is :wrong) }
