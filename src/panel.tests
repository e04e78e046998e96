import ./picture

test "each junction's rules fit beside the map" {
  rows = rules_at(each(Junction.all))
  expect rows.size <= picture.rows
}
