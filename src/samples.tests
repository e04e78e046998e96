// Road users and scenes that are built by hand, for the tests of several modules.
import ./grid { Heading, Turn }
import ./junction { Junction, Route, Way }
import ./scene { Kind, User }

pub fn route(place: Junction, heading: Heading, turn: Turn, way: Way = :road) -> Route {
  routes = place.routes()
  routes.first_where(route => (route.way, route.heading, route.turn) == (way, heading, turn))
    else panic("there's no such route")
}

// Someone who never stops, and goes over their first line at tick `goes`.
pub fn passing(kind: Kind, route: Route, goes: Int) -> User {
  start = goes - route.lines[0].step * kind.pace
  User { kind, route, arrivals: List.filled_by(route.tiles.size, step => start + step * kind.pace) }
}

pub fn car(place: Junction, heading: Heading, turn: Turn, goes: Int) -> User {
  passing(:car, route(place, heading, turn), goes)
}
