fn one_panel() -> Layout {
  var layout = Layout()
  expect layout.add(Panel(:standard, 2, 2))
  layout
}

test "a panel may touch another or the roof's edge, but not cross either" {
  var layout = one_panel()
  expect not layout.add(Panel(:standard, 10, 5))
  expect not layout.add(Panel(:standard, 20, 14))
  expect not layout.add(Panel(:standard, 19, 15))
  expect layout.add(Panel(:standard, 11, 5))
  expect layout.add(Panel(:standard, 19, 14))
  expect [10, 11, 20].map(x => layout.panel_at(Square { x, y: 5 })) == [0, 1, none]
}

test "a panel isn't in its own way" {
  var layout = one_panel()
  expect layout.replace(0, Panel(:standard, 3, 2))
  expect not layout.replace(1, Panel(:standard, 15, 10))
}

test "a panel that doesn't fit slides to the closest free place" {
  expect one_panel().nearest_fit(Panel(:standard, 3, 5)) == Panel(:standard, 3, 6)
  expect one_panel().nearest_fit(Panel(:standard, 27, 17)) == Panel(:standard, 19, 14)
}

test "new panels fill the roof, and are turned once that's the only way" {
  var layout = Layout()
  while layout.place_for(:large) is some(found) { expect layout.add(found) }
  expect layout.panels.map(placed => placed.is_turned) == List.filled(6, false) + [true]
}
