import extra/tui
import ./onlooker { Glance }

test "every route stays on the road, or on its footpath" {
  place = each(Junction.all)
  for route in place.routes() {
    is_ground = route.tiles.all(tile => match route.way {
      :footpath => is_on_crossing(place, tile)
      :road | :cycle_lane => is_road(place, tile)
    })

    expect is_ground
  }
}

test "each lane that has to give way has a sign" {
  signs = Junction.all.map(place => draw(place, 0).text().count("GIVE WAY"))
  expect signs == [1, 1, 2, 4, 2, 0, 0]
}

test "the lights can be read without color" {
  expect draw(:pelican, 0).text().count(" GO ") == 2 and draw(:pelican, 0).text().count("WAIT") == 2
  expect draw(:pelican, 130).text().count("STOP") == 2
  expect draw(:pelican, 130).text().count("WALK") == 2
  expect draw(:traffic_lights, 110).text().count("STOP") == 4
}

test "the dots are just where the referee starts to count someone as close" {
  place = each(Junction.all)
  lines = draw(place, 0).text().lines().map(line => line.char_list())
  routes = place.routes()
  for own in routes {
    for other in routes {
      met = meeting.between(own, other) else continue
      if met.own.line.control is :ring_entry | :zebra_road { continue }
      for step in 0..met.own.line.step {
        (column, row) = picture.cell_of(own.tiles[step])
        is_dotted = lines[row].get(column) == '·'
        expect is_dotted == (step >= met.own.close_from(own.way is :footpath))
      }
    }
  }
}

test "the main road has a line where it waits to turn, which isn't like a give-way line" {
  place = each(Junction.all)
  drawn = draw(place, 0)
  seen = Glance.of_map(drawn.text())
  expect drawn.text().count("¦") == if place.rules().has(:give_way) { 2 } else { 0 }
  for route in place.routes().filter(route => route.turn != :ahead) {
    for line in route.lines {
      expect seen.shows([route.tiles[line.step]], "¦") == (line.control is :open)
    }
  }
}

test "the roundabout's arrows go clockwise, and are the brightest white" {
  var frame = tui.Frame.new((picture.columns, picture.rows))
  draw(:roundabout, 0).copy_to(edit frame, 0, 0)
  (x, y, arrow) = each((0, -3, "»»"), (3, 0, "vv"), (0, 3, "««"), (-3, 0, "^^"))
  expect Glance.of_map(frame.text()).at(Tile { x, y }) == arrow
  expect frame.runs().any(
    row => row.any(
      run => run.text == arrow and run.style.color == :numbered(231) and run.style.bold
    )
  )
}
