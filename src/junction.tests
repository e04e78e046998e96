import ./samples

test "a route crosses the map a tile at a time, and never comes back on itself" {
  for route in each(Junction.all).routes() {
    tiles = route.tiles
    expect tiles[0].is_on_map() and not tiles[tiles.size - 1].is_on_map()
    expect Set.of(tiles).size == tiles.size and route.lines.size > 0
    for step in 1..tiles.size {
      expect (tiles[step].x - tiles[step - 1].x).abs() + (tiles[step].y - tiles[step - 1].y).abs()
        == 1
    }
  }
}

test "each junction has a route for each way through it" {
  expect Junction.all.map(junction => junction.routes().size) == [6, 8, 12, 12, 14, 12, 4]
}

test "a footpath's line is at the near kerb, and the far kerb is a road's width further on" {
  place = each(Junction.zebra, Junction.pelican)
  footpath = samples.route(place, each(Heading.north, Heading.south), :ahead, :footpath)
  expect footpath.lines.map(line => line.step + road_width) == [samples.far_kerb(footpath)]
}

test "traffic keeps left" {
  route = samples.route(:crossroads, :north, :right)
  expect route.tiles[0] == Tile { x: -1, y: 10 } and route.tiles.has(Tile { x: 12, y: -1 })
  expect route.exit() == :east and route.lines == [Line { step: 7, control: :give_way }]
}

test "a roundabout runs clockwise" {
  expect samples.route(:roundabout, :north, :ahead).tiles.has(Tile { x: -3, y: 0 })
}

test "a zebra crossing has a line of its own, before or after the junction's" {
  expect samples.route(:zebra, :west, :left).lines.map(line => line.control) == [:zebra_road, :open]
  expect samples.route(:zebra, :east, :ahead).lines.map(line => line.control)
    == [:open, :zebra_road]
  expect samples.route(:zebra, :east, :right).lines.size == 1
}
