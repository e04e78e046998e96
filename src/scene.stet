// A scene is a record of who moved where, and when. It holds only what the screen shows, and
// nothing of what anyone intended, so whatever is judged from it could be judged by the player.
import ./grid { Tile }
import ./junction { Junction, Route }
import ./meeting { Approach }
import ./rules { Party, Standing }

// `pace` is the ticks that it takes to move one tile, and `length` is in tiles.
pub table Kind | noun: Str    | pace: Int | length: Int {
  car          | "car"        | 4         | 2
  cyclist      | "cyclist"    | 6         | 2
  pedestrian   | "pedestrian" | 8         | 1
}

// `arrivals` has the tick at which the user's front came onto each step of the route.
pub data User { kind: Kind, route: Route, arrivals: List<Int> = [] }

// A road user is known by their position in `users`.
pub data Scene { junction: Junction, users: List<User> }

// Road users are named by letters that can't be taken for digits, and Q is kept for quitting.
const letters = "ABCDEFGHJKLMNP"

pub fn letter(id: Int) -> Char { Char(letters[id]) }

// The step that the user's front is on, which is -1 until they appear.
pub fn User.step_at(self, tick: Int) -> Int {
  claim if @arrivals.is_sorted() {
    every step, arrival in @arrivals { (step <= result) == (arrival <= tick) }
  }

  claim -1 <= result < @arrivals.size

  @arrivals.partition_point(arrival => arrival <= tick) - 1
}

pub fn User.has_appeared(self, tick: Int) -> Bool { @step_at(tick) >= 0 }

pub fn User.is_on_map(self, tick: Int) -> Bool {
  @has_appeared(tick) and @route.tiles[@step_at(tick)].is_on_map()
}

// The tiles under the user, from back to front.
pub fn User.footprint(self, tick: Int) -> [Tile] {
  step = @step_at(tick)
  if step == @route.tiles.size - 1 { return [] }
  @route.tiles[max(step + 1 - @kind.length, 0)..step + 1]
}

// The first step on which the user is past. All of a vehicle has to be beyond the meeting place,
// and someone on foot has to be on the far kerb, whichever lane they meet in.
pub fn User.clear_from(self, approach: Approach) -> Int {
  claim result == if @kind is :pedestrian { approach.line.step + 5 } else { approach.meets_at + 2 }

  if @kind is :pedestrian { return approach.line.step + junction.road_width }
  approach.meets_at + @kind.length
}

pub fn User.close_from(self, approach: Approach) -> Int {
  // Close is a quarter turn on the ring, and elsewhere the dots before a line that can have
  // priority.
  claim if approach.is_on_ring() { result == approach.meets_at - 6 }
  claim if approach.line.control is not :ring_entry | :zebra_road {
    result == approach.line.step - if @kind is :pedestrian { 2 } else { 4 }
  }

  approach.close_from(@kind is :pedestrian)
}

pub fn User.party(self, approach: Approach, tick: Int) -> Party {
  Party {
    standing: standing(approach, tick),
    heading: @route.heading,
    turn: @route.turn,
    is_in_cycle_lane: @route.way is :cycle_lane,
  }
}

fn standing(approach: Approach, tick: Int) -> Standing {
  match approach.line.control {
    :open => :main_road
    :give_way => :side_road
    :signal(phase) => if phase.light(tick) is :green { :green_light } else { :stop_light }
    :ring_entry => if approach.is_on_ring() { :on_ring } else { :entering_ring }
    :zebra_road => :driving_to_zebra
    :zebra_kerb => :walking_to_zebra
  }
}
