import ./picture
import ./round { Pair }
import ./samples

test "each junction's rules fit beside the map" {
  rows = rules_at(each(Junction.all))
  expect rows.size <= picture.rows
}

test "the rules beside both crossings say when someone on foot is past" {
  place = each(Junction.all)
  words = rules_at(place).flat_map(runs => runs.map(run => run.text)).join("")
  expect words.contains("Someone on foot is past only at the far kerb.")
    == (place is :zebra | :pelican)
}

test "the verdict on any call fits beside the map" (place: Junction, seed: Int, ticks: u8) {
  var current = Round.new(samples.staged(place, seed))
  for _ in 0..2 * Int(ticks) { _ = current.advance() }
  for accused in 0..current.scene.users.size {
    for other in 0..current.scene.users.size {
      var tried = copy current
      verdict = tried.call(Pair { accused, other })
      expect verdict_on(tried, verdict).size <= picture.rows
    }
  }
}
