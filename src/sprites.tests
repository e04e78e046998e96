import random
import ./director { Plan }
import ./junction { Junction }
import ./referee
import ./samples { car, label, passing, route }
import ./scene { Kind }
import ./scenery

fn alone(user: User, tick: Int) -> List<Text> {
  var drawn = Picture.new()
  draw(edit drawn, user, 0, tick)
  drawn.text().lines().filter(line => not line.is_blank()).map(line => "{line.trim()}")
}

test "each kind of road user has its own shape" {
  expect alone(car(:crossroads, :east, :left, 100), 98) == ["█A↑►"]
  expect alone(car(:crossroads, :north, :ahead, 100), 98) == ["A↑", "██"]
  expect alone(car(:crossroads, :north, :ahead, 100), 100) == ["▄▄", "A↑", "▀▀"]
  expect alone(passing(:cyclist, route(:crossroads, :east, :ahead), 100), 98) == ["ooA→"]
  expect alone(passing(:pedestrian, route(:zebra, :north, :ahead, :footpath), 100), 98) == ["☻A"]
}

// Every kind of road user on every route of the junction, with nothing to stop them.
fn everyone_at(place: Junction) -> List<User> {
  place.routes().flat_map(path => {
    kinds: List<Kind> = match path.way {
      :road => [:car, :cyclist]
      :cycle_lane => [:cyclist]
      :footpath => [:pedestrian]
    }

    kinds.map(kind => passing(kind, path, 100))
  })
}

test "no road user is ever drawn over a sign or a light" {
  place = each(Junction.all)
  empty = scenery.draw(place, 0)
  var crowded = copy empty
  for user in everyone_at(place) {
    for tick in user.arrivals[0]..user.arrivals[user.arrivals.size - 1] {
      draw(edit crowded, user, 1, tick)
    }
  }

  for word in ["GIVE WAY", "STOP", "GO", "WAIT", "WALK"] {
    expect crowded.text().count(word) == empty.text().count(word)
  }
}

// A fair scene leaves at least three ticks between a move and anything that depends on it.
test "three ticks after a move, a road user is drawn on just the tiles that the referee counts" {
  for user in everyone_at(each(Junction.all)) {
    for step in 1..user.arrivals.size {
      tick = user.arrivals[step] + 3
      var drawn = Picture.new()
      draw(edit drawn, user, 0, tick)
      covered = user.route.tiles.filter(tile => tile.is_on_map() and not drawn.has_glyph(tile, ' '))
      expect covered == user.footprint(tick).filter(tile => tile.is_on_map())
    }
  }
}

test "both road users are in plain view for 1.5 s before a violation" (place: Junction, seed: Int) {
  var rng = random.new(seed)
  mistake = place.rules()[rng.below(place.rules().size)]
  played = director.stage(Plan { junction: place, mistakes: [mistake] }, edit rng)
  for violation in referee.violations(played) {
    for tick in violation.moment - 15..=violation.moment {
      var drawn = scenery.draw(place, tick)
      draw_all(edit drawn, played, tick)
      text = drawn.text()
      expect text.contains(label(played, violation.offender))
      expect text.contains(label(played, violation.victim))
    }
  }
}
