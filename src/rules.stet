// The rules of priority: of two road users whose paths cross, which one has to wait.
import ./grid { Heading, Turn }

pub table Rule | title: Str      | wording: Str {
  give_way     | "Give way"      | "The side road waits for the main road."
  right_turn   | "Turning right" | "Wait for oncoming traffic."
  zebra        | "Zebra"         | "Traffic waits for people crossing or about to."
  roundabout   | "Roundabout"    | "Wait to enter for traffic on the ring."
  cycle_lane   | "Cycle lane"    | "Turning left, wait for cyclists beside you."
  lights       | "Lights"        | "Always stop at red. Green has priority, on wheels or on foot."
}

// Where the signs, the markings and the lights leave a road user.
pub type Standing =
  | main_road
  | side_road
  | green_light
  | stop_light
  | entering_ring
  | on_ring
  | driving_to_zebra
  | walking_to_zebra

// All that the rules know about a road user. Each part of it can be seen on the screen.
pub data Party { standing: Standing, heading: Heading, turn: Turn, is_in_cycle_lane: Bool = false }

// Both are free to go, and no sign or light puts one before the other.
pub spec fn are_equals(one: Party, other: Party) -> Bool {
  one.standing == other.standing and one.standing is :main_road | :side_road | :green_light
}

// Returns the rule that makes `one` wait for `other`, supposing that their paths cross.
pub fn must_wait(one: Party, other: Party) -> Rule? {
  // Nobody is told to wait for someone who faces a red light, or who is joining their road.
  claim if other.standing is :stop_light | :entering_ring { result is none }
  claim if one.standing is :main_road and other.standing is :side_road { result is none }

  // Someone on a zebra crossing is never blamed, and nor is anyone going straight on with priority.
  claim if one.standing is :walking_to_zebra | :on_ring { result is none }
  claim if one.standing is :main_road | :green_light and one.turn is :ahead { result is none }

  // Each rule on the screen does make someone wait, and is named just when it applies.
  claim (result == :give_way) == (one.standing is :side_road and other.standing is :main_road)
  claim (result == :lights) == (one.standing is :stop_light and other.standing is :green_light)
  claim (result == :roundabout) == (one.standing is :entering_ring and other.standing is :on_ring)
  claim (result == :zebra)
    == (one.standing is :driving_to_zebra and other.standing is :walking_to_zebra)
  claim (result == :right_turn)
    == (are_equals(one, other)
      and one.turn is :right
      and other.turn is :left | :ahead
      and (one.heading.dx + other.heading.dx, one.heading.dy + other.heading.dy) == (0, 0))
  claim (result == :cycle_lane)
    == (are_equals(one, other)
      and one.turn is :left
      and other.turn is :ahead
      and other.is_in_cycle_lane
      and one.heading == other.heading)

  match (one.standing, other.standing) {
    (:side_road, :main_road) => :give_way
    (:driving_to_zebra, :walking_to_zebra) => :zebra
    (:entering_ring, :on_ring) => :roundabout
    (:stop_light, :green_light) => :lights
    (:main_road, :main_road) | (:side_road, :side_road) | (:green_light, :green_light) => {
      turning_rule(one, other)
    }
    else => none
  }
}

// Between equals, the one who turns across the other waits.
fn turning_rule(one: Party, other: Party) -> Rule? {
  is_oncoming = other.heading == one.heading.opposite()
  is_alongside = other.heading == one.heading and other.is_in_cycle_lane
  match one.turn {
    :right if is_oncoming and other.turn != :right => :right_turn
    :left if is_alongside and other.turn == :ahead => :cycle_lane
    else => none
  }
}

claim every one: Party {
  every other: Party {
    must_wait(one, other) is none or must_wait(other, one) is none
  }
}
