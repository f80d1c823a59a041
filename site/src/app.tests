import test_tabs { css, open_tab }
import ./paint/ramp
import ./rules/grid
import ./rules/round { Round }

test "the water is painted in the color of its warmth" with test_tabs {
  tab = open_tab("/")
  model = Round(1)
  cell = grid.cell_at(model.pool.vents[0].place)
  expected = ramp.color_of(model.water.at(cell))
  seen = tab.color_at(css("canvas"), cell.center().x, cell.center().y)
  expect (Int(seen.g) - Int(expected.green)).abs() < 8
}
