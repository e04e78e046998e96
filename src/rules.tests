fn party(standing: Standing, heading: Heading, turn: Turn) -> Party {
  Party { standing, heading, turn }
}

test "signs and lights decide, whichever way either is turning" {
  (turn, other_turn) = (each(Turn.all), each(Turn.all))
  (standing, other_standing, rule) = each(
    (Standing.side_road, Standing.main_road, Rule.give_way),
    (Standing.driving_to_zebra, Standing.walking_to_zebra, Rule.zebra),
    (Standing.entering_ring, Standing.on_ring, Rule.roundabout),
    (Standing.stop_light, Standing.green_light, Rule.lights),
  )
  (one, other) = (party(standing, :north, turn), party(other_standing, :east, other_turn))
  expect must_wait(one, other) == rule and must_wait(other, one) is none
}

test "between equals, a right turn waits for oncoming traffic that isn't turning right too" {
  standing = each(Standing.main_road, Standing.side_road, Standing.green_light)
  turning = party(standing, :east, :right)
  expect must_wait(turning, party(standing, :west, :ahead)) == :right_turn
  expect must_wait(turning, party(standing, :west, :left)) == :right_turn
  expect must_wait(turning, party(standing, :west, :right)) is none
}

test "a left turn waits for the cycle lane beside it" {
  turning = party(:main_road, :east, :left)
  cyclist = Party { ..party(:main_road, :east, :ahead), is_in_cycle_lane: true }
  expect must_wait(turning, cyclist) == :cycle_lane and must_wait(cyclist, turning) is none
  expect must_wait(turning, party(:main_road, :east, :ahead)) is none
}
