// Road users and scenes that are built by hand, for the tests of several modules.
import random
import ./director { Plan }
import ./grid { Heading, Turn }
import ./junction { Junction, Route, Way }
import ./meeting
import ./scene { Kind, Scene, User }
import ./traffic { Entrant, Habit }

pub fn route(place: Junction, heading: Heading, turn: Turn, way: Way = :road) -> Route {
  routes = place.routes()
  routes.first_where(route => (route.way, route.heading, route.turn) == (way, heading, turn))
    else panic("there's no such route")
}

// The first step of a footpath that's beyond the road.
pub fn far_kerb(footpath: Route) -> Int {
  footpath.tiles.find_where(tile => tile.y * footpath.heading.dy > 2) else panic("it has no kerb")
}

// Whether this is someone on foot, between the two kerbs.
pub fn is_crossing(user: User, tick: Int) -> Bool {
  user.kind is :pedestrian and user.footprint(tick).any(tile => -2 <= tile.y <= 2)
}

// When a vehicle goes over the line before the crossing, if that's on its way.
pub fn over_crossing_line(place: Junction, user: User) -> Int? {
  if user.kind is :pedestrian { return none }
  lines = if place is :zebra { [4, 7] } else { [-1, 2] }
  user.arrivals[try user.route.tiles.find_where(tile => lines.has(tile.x))]
}

// Someone who never stops, and goes over their first line at tick `goes`.
pub fn passing(kind: Kind, route: Route, goes: Int) -> User {
  start = goes - route.lines[0].step * kind.pace
  User { kind, route, arrivals: List.filled_by(route.tiles.size, step => start + step * kind.pace) }
}

pub fn car(place: Junction, heading: Heading, turn: Turn, goes: Int) -> User {
  passing(:car, route(place, heading, turn), goes)
}

// The same road user, who stands still for a while in place of moving at tick `from` or after.
pub fn stopping(take user: User, from: Int, ticks: Int) -> User {
  User { ..user, arrivals: user.arrivals.map(at => if at >= from { at + ticks } else { at }) }
}

// When the entrant would reach their first line, if nothing held them up.
fn due_at(entrant: Entrant) -> Int {
  entrant.starts_at + entrant.route.lines[0].step * entrant.kind.pace
}

// Twelve road users on any routes, who all turn up within 20 seconds.
pub fn crowd(place: Junction, seed: Int, has_bad_habits: Bool) -> List<Entrant> {
  var rng = random.new(seed)
  routes = place.routes()
  entrants = List.filled_by(12, _ => {
    route = routes[rng.below(routes.size)]
    kind: Kind = match route.way {
      :footpath => :pedestrian
      :cycle_lane => :cyclist
      :road => if rng.chance(0.2) { :cyclist } else { :car }
    }

    habits = [Habit.careful, :hasty, :cuts_up(rng.below(12))]
    habit = if has_bad_habits { habits[rng.below(3)] } else { :careful }
    Entrant { kind, route, starts_at: rng.below(200), habit }
  })

  // At lights, a victim who's picked at random is hardly ever there at the right time.
  entrants.map(own => {
    if own.habit is not :cuts_up(_) or rng.chance(0.25) { return own }
    nearest = entrants.find_min_by(other => {
      (meeting.between(own.route, other.route) is none, (due_at(other) - due_at(own) - 20).abs())
    })

    Entrant { ..own, habit: :cuts_up(nearest else panic("the crowd is empty")) }
  })
}

// A scene such as the game shows, with up to two planned mistakes.
pub fn staged(place: Junction, seed: Int) -> Scene {
  var rng = random.new(seed)
  mistakes = rng.sample(place.rules(), rng.between(0, min(place.rules().size, 2)))
  director.stage(Plan { junction: place, mistakes }, edit rng)
}

// A scene such as the game shows, and then a rowdier one unless it jams.
pub fn mixed_scenes(place: Junction, seed: Int) -> List<Scene> {
  var scenes: List<Scene> = [staged(place, seed)]
  if traffic.run(place, crowd(place, seed, has_bad_habits: true)) is some(played) {
    scenes.push(played)
  }

  scenes
}

// The two characters by which a road user is known on the map.
pub fn label(played: Scene, id: Int) -> Text {
  user = played.users[id]
  if user.kind is :pedestrian { return "☻{scene.letter(id)}" }
  "{scene.letter(id)}{user.route.exit().arrow}"
}
