import ./round { Pair }
import ./samples { car }
import ./scene { Scene }

// At tick 100, A pulls out across B. C turns off without crossing A's path.
fn called_at(tick: Int, other: Int) -> (Round, Verdict) {
  users = [
    car(:t_junction, :north, :right, 100),
    car(:t_junction, :west, :ahead, 104),
    car(:t_junction, :west, :left, 90),
  ]
  var current = Round.new(Scene { junction: :t_junction, users })
  while current.now < tick { _ = current.advance() }
  verdict = current.call(Pair { accused: 0, other })
  (current, verdict)
}

fn ticks_shown(tick: Int, other: Int) -> List<Int> {
  (current, verdict) = called_at(tick, other)
  List.filled_by(142, frame => shot(current, verdict, frame).tick)
}

fn picture_at(other: Int, frame: Int) -> Text {
  (current, verdict) = called_at(110, other)
  draw(current, verdict, shot(current, verdict, frame)).text()
}

test "a replay runs at a third of the speed, and pauses at the deciding moment" {
  ticks = ticks_shown(110, 1)
  expect ticks.is_sorted() and (ticks[0], ticks[141]) == (84, 114)
  expect ticks.count(tick => tick == 90) == 3 and ticks.count(tick => tick == 99) == 20
}

test "the replay of an early call doesn't show what's about to happen" {
  expect ticks_shown(95, 1).max() == 95
}

test "the paths are drawn bit by bit, and the place where they cross is marked" {
  expect not picture_at(1, 0).contains("><") and not picture_at(1, 0).contains("╭─")
  expect picture_at(1, 14).contains("══><══") and picture_at(1, 14).contains("╭───")
}

test "paths that don't cross have no mark, and only the two are shown" {
  shown = picture_at(2, 14)
  expect shown.contains("╔═") and not shown.contains("><") and not shown.contains("B←")
}
