const map = Grid { west: 0.0, south: 0.0, cell_size: 10.0, columns: 4, rows: 2 }

test "a town is in one cell, and other columns are ignored" {
  towns = parse_towns("people,name,x_m,y_m\n300,\"Ayr, Upper\",35,15\n20,Bay,0,0\n", map)
  expect towns.map(town => "{town.name} {town.cells}") == ["Ayr, Upper [3]", "Bay [4]"]
}

test "a road is in every cell that it crosses, and not in those between its parts" {
  roads = parse_roads("name,x_m,y_m\nA,5,5\nA,5,15\nB,1,1\nB,39,2\nA,35,15\nA,35,5\n", map)
  expect roads.map(road => "{road.name} {road.cells}") == ["A [4, 0, 3, 7]", "B [4, 5, 6, 7]"]
}

test "a road is in the cells of every bend, and is refused if a later point is off the map" {
  bends = "name,x_m,y_m\nA,5,5\nA,5,15\nA,25,15\nA,25,5\n"
  expect parse_roads(bends, map).map(road => road.cells) == [[4, 0, 1, 2, 6]]
  expect parse_roads("{bends}A,25,-1", map) fails BadInput { reason: "A is off the map at 25, -1" }
}

test "a place that's off the map is refused" {
  text = "name,x_m,y_m\nA,5,5\nA,40,5\n"
  expect parse_towns(text, map) fails BadInput { reason: "A is off the map at 40, 5" }
  expect parse_roads(text, map) fails BadInput { reason: "A is off the map at 40, 5" }
}

expect parse_roads("name,x_m,y_m\nA,5,5\n", map) fails BadInput {
  reason: "a part of A has only one point",
}
