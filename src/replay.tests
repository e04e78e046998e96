import ./grid { Turn }
import ./junction { Junction }
import ./onlooker { Glance }
import ./round { Pair }
import ./samples { car }
import ./scene { Scene }

// At tick 100, A pulls out across B. C turns off without crossing A's path.
fn called_at(tick: Int, other: Int) -> (Round, Verdict) {
  users = [
    car(:t_junction, :north, :right, 100),
    car(:t_junction, :west, :ahead, 104),
    car(:t_junction, :west, :left, 90),
  ]
  var current = Round.new(Scene { junction: :t_junction, users })
  while current.now < tick { _ = current.advance() }
  verdict = current.call(Pair { accused: 0, other })
  (current, verdict)
}

fn ticks_shown(tick: Int, other: Int) -> List<Int> {
  (current, verdict) = called_at(tick, other)
  List.filled_by(142, frame => shot(current, verdict, frame).tick)
}

fn picture_at(other: Int, frame: Int) -> Text {
  (current, verdict) = called_at(110, other)
  draw(current, verdict, shot(current, verdict, frame)).text()
}

test "a replay runs at a third of the speed, and pauses at the deciding moment" {
  ticks = ticks_shown(110, 1)
  expect ticks.is_sorted() and (ticks[0], ticks[141]) == (84, 114)
  expect ticks.count(tick => tick == 90) == 3 and ticks.count(tick => tick == 99) == 20
}

test "the replay of an early call doesn't show what's about to happen" {
  expect ticks_shown(95, 1).max() == 95
}

test "the paths are drawn bit by bit, and the place where they cross is marked" {
  expect not picture_at(1, 0).contains("><") and not picture_at(1, 0).contains("╭─")
  expect picture_at(1, 14).contains("══><══") and picture_at(1, 14).contains("╭───")
}

test "paths that don't cross have no mark, and only the two are shown" {
  shown = picture_at(2, 14)
  expect shown.contains("╔═") and not shown.contains("><") and not shown.contains("B←")
}

// The map of a replay with both paths drawn, before either road user has appeared.
fn paths_at(place: Junction, own: Route, other: Route) -> Glance {
  users = [samples.passing(:car, own, 1000), samples.passing(:car, other, 1000)]
  var current = Round.new(Scene { junction: place, users })
  verdict = current.call(Pair { accused: 0, other: 1 })
  Glance.of_map(draw(current, verdict, Shot { tick: 0, traced: 99, is_deciding: false }).text())
}

test "beyond where any two paths meet, both are drawn on each tile that they share" {
  place = each(Junction.all)
  for own in place.routes() {
    for other in place.routes().filter(route => route.tiles[0] != own.tiles[0]) {
      // These cross twice, and no scene has them.
      is_opposite = own.heading == other.heading.opposite()
      if is_opposite and own.turn is :right and other.turn is :right and place != :roundabout {
        continue
      }

      seen = paths_at(place, own, other)
      shared = own.tiles.filter(tile => tile.is_on_map() and other.tiles.has(tile))
      for tile in shared.last_items(max(shared.size - 1, 0)) {
        expect seen.at(tile)?.char_list() is some([left, right])
          and "─│╭╮╰╯".char_list().has(left)
          and "═║╔╗╚╝".char_list().has(right)
      }

      expect meeting.joins(own, other) == (shared.size > 1)
    }
  }
}

test "a roundabout's replay dots the quarter turn before the entry where the paths meet" {
  entering = samples.route(:roundabout, :north, each(Turn.all))
  circling = samples.route(:roundabout, :west, each(Turn.ahead, Turn.right))
  seen = if each(true, false) {
    paths_at(:roundabout, entering, circling)
  } else {
    paths_at(:roundabout, circling, entering)
  }

  dotted = (entering.tiles + circling.tiles).filter(tile => seen.shows([tile], "·"))
  expect dotted.map(tile => (tile.x, tile.y)) == [(3, 1), (3, 2), (3, 3), (2, 3), (1, 3), (0, 3)]
}

test "any two who meet on a roundabout have six tiles dotted, and others have none" {
  routes = Junction.roundabout.routes()
  for own in routes {
    for other in routes {
      seen = paths_at(:roundabout, own, other)
      dotted = Set.of(own.tiles + other.tiles).count(tile => seen.shows([tile], "·"))
      expect dotted == if meeting.between(own, other) is none { 0 } else { 6 }
    }
  }
}
