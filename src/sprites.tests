import random
import ./director { Plan }
import ./junction { Junction }
import ./referee
import ./samples { car, passing, route }
import ./scenery

fn alone(user: User, tick: Int) -> List<Text> {
  var drawn = Picture.new()
  draw(edit drawn, user, 0, tick)
  drawn.text().lines().filter(line => not line.is_blank()).map(line => "{line.trim()}")
}

test "each kind of road user has its own shape" {
  expect alone(car(:crossroads, :east, :left, 100), 98) == ["█A↑►"]
  expect alone(car(:crossroads, :north, :ahead, 100), 98) == ["A↑", "██"]
  expect alone(car(:crossroads, :north, :ahead, 100), 100) == ["▄▄", "A↑", "▀▀"]
  expect alone(passing(:cyclist, route(:crossroads, :east, :ahead), 100), 98) == ["ooA→"]
  expect alone(passing(:pedestrian, route(:zebra, :north, :ahead, :footpath), 100), 98) == ["☻A"]
}

fn label(played: Scene, id: Int) -> Text {
  user = played.users[id]
  if user.kind is :pedestrian { return "☻{scene.letter(id)}" }
  "{scene.letter(id)}{user.route.exit().arrow}"
}

test "both road users are in plain view for 1.5 s before a violation" (place: Junction, seed: Int) {
  var rng = random.new(seed)
  mistake = place.rules()[rng.below(place.rules().size)]
  played = director.stage(Plan { junction: place, mistakes: [mistake] }, edit rng)
  for violation in referee.violations(played) {
    for tick in violation.moment - 15..=violation.moment {
      var drawn = scenery.draw(place, tick)
      draw_all(edit drawn, played, tick)
      text = drawn.text()
      expect text.contains(label(played, violation.offender))
      expect text.contains(label(played, violation.victim))
    }
  }
}
