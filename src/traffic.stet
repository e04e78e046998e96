// Moves road users through a junction, a tick at a time, and records the scene that they make.
import ./fairness { past_ticks }
import ./junction { Junction, Route }
import ./meeting { Meeting }
import ./referee
import ./scene { Kind, Scene, User }

pub type Habit =
  | careful
  | hasty         // Stops for lights and for what's in the way, but doesn't look for who's coming.
  | cuts_up(Int)  // Careful, until there's a chance to go just in front of this road user.

pub data Entrant { kind: Kind, route: Route, starts_at: Int, habit: Habit = :careful }

// `braking` has to stop short until `ahead` has gone through.
data Hold { ahead: Int, braking: Int }

// `meetings[a][b]` is where the route of user a runs into that of user b.
type Traffic { users: List<User>, meetings: List<List<Meeting?>>, holds: List<Hold> = [] }

// Nobody waits this long for a gap or a green light, unless the junction is jammed.
const longest_standstill = 300

// Returns none if the traffic jams for good.
pub fn run(place: Junction, entrants: [Entrant]) -> Scene? {
  var traffic = Traffic {
    users: entrants.map(entrant => User { kind: entrant.kind, route: entrant.route }),
    meetings: entrants.map(own => entrants.map(other => meeting.between(own.route, other.route))),
  }

  var tick = 0, last_change = entrants.map(entrant => entrant.starts_at).max() else 0
  while traffic.users.any(user => not has_finished(user)) {
    if tick - last_change > longest_standstill { return none }
    for id, entrant in entrants {
      if tick >= entrant.starts_at and traffic.can_move(id, entrant.habit, tick) {
        traffic.move(id, tick)
        last_change = max(last_change, tick)
      }
    }

    tick += 1
  }

  Scene { junction: place, users: traffic.users }
}

fn current_step(user: User) -> Int { user.arrivals.size - 1 }

fn has_finished(user: User) -> Bool { user.arrivals.size == user.route.tiles.size }

fn Traffic.can_move(self, id: Int, habit: Habit, tick: Int) -> Bool {
  user = @users[id]
  if has_finished(user) { return false }
  if user.arrivals.last() is some(arrived) and tick < arrived + user.kind.pace { return false }
  if @is_blocked(id, tick) or @is_held(id) { return false }

  line = user.route.lines.first_where(line => line.step == current_step(user) + 1) else return true
  if habit is :cuts_up(victim) and @can_cut_up(id, victim, tick) {
    return not @any_met(
      id,
      (other, place) => other != victim and @is_in_the_way(other, place, tick),
    )
  }

  if line.control is :signal(phase)
      and (phase.light(tick - 1) != :green or phase.light(tick) != :green) {
    return false
  }

  if @any_met(id, (other, place) => @is_in_the_way(other, place, tick)) { return false }
  habit is :hasty or not @any_met(id, (other, place) => @should_wait(id, other, place, tick))
}

fn Traffic.move(edit self, id: Int, tick: Int) {
  for other in 0..@users.size {
    if @meeting_after_line(id, other) is some(place)
        and @users[other].close_from(place.other)
          <= current_step(@users[other])
          < place.other.meets_at {
      @holds.push(Hold { ahead: id, braking: other })
    }
  }

  @users[id].arrivals.push(tick)
}

// Where the two meet, if the user is at the line that guards that place. Someone who is entering a
// roundabout doesn't yet have to think about the later entries.
fn Traffic.meeting_after_line(self, id: Int, other: Int) -> Meeting? {
  place = try @meetings[id][other]
  is_at_line = place.own.line.step == current_step(@users[id]) + 1
  if is_at_line and not place.own.is_on_ring() { place } else { none }
}

fn Traffic.any_met(self, id: Int, matters: fn(Int, Meeting) -> Bool) -> Bool {
  for other in 0..@users.size {
    if @meeting_after_line(id, other) is some(place) and matters(other, place) { return true }
  }

  false
}

// Everyone keeps an empty tile in front of them.
fn Traffic.is_blocked(self, id: Int, tick: Int) -> Bool {
  user = @users[id]
  ahead = user.route.tiles[current_step(user) + 1..].first_items(2)
  for other_id, other in @users {
    if other_id != id and other.footprint(tick).any(tile => ahead.has(tile)) { return true }
  }

  false
}

fn Traffic.is_held(self, id: Int) -> Bool {
  @holds.any(hold => {
    if hold.braking != id { return false }
    place = @meetings[hold.ahead][id] else panic("a hold has no meeting")
    ahead = @users[hold.ahead]
    current_step(@users[id]) >= place.other.meets_at - 2
      and current_step(ahead) < ahead.clear_from(place.own)
  })
}

// Even with priority, nobody enters a junction until their way through it is plainly clear.
fn Traffic.is_in_the_way(self, other: Int, place: Meeting, tick: Int) -> Bool {
  user = @users[other]
  from = if place.other.is_on_ring() { place.other.stops_at() + 1 } else { place.other.line.step }
  from <= current_step(user) and user.step_at(tick - 1 - past_ticks) < user.clear_from(place.other)
}

// A careful road user leaves more room than the rules ask for, so that it's never a near thing.
fn Traffic.should_wait(self, id: Int, other_id: Int, place: Meeting, tick: Int) -> Bool {
  (user, other) = (@users[id], @users[other_id])
  step = other.step_at(tick - 1)
  if step < 0 or step >= other.clear_from(place.other) { return false }
  if referee.deciding_rule(user, other, place, tick - 1) is none { return false }
  if step >= other.close_from(place.other) - 1 { return true }

  time_to_clear = (user.clear_from(place.own) - current_step(user)) * user.kind.pace
  time_to_arrive = (place.other.stops_at() - step) * other.kind.pace
  not place.other.is_on_ring() and time_to_arrive < time_to_clear
}

// The victim has to be plainly close, but still able to stop.
fn Traffic.can_cut_up(self, id: Int, victim_id: Int, tick: Int) -> Bool {
  place = @meeting_after_line(id, victim_id) else return false
  victim = @users[victim_id]
  nearest = max(place.other.stops_at() - 1, victim.close_from(place.other) + 1)
  nearest <= victim.step_at(tick - 1)
    and current_step(victim) <= place.other.meets_at - 2
    and referee.deciding_rule(@users[id], victim, place, tick - 1) is not none
}
