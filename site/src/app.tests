import test_tabs { css, open_tab }
import ./paint/monkey
import ./rules/vector { Vector }
import ./paint/ramp
import ./rules/grid
import ./rules/round { Round }

test "the water is painted in the color of its warmth" with test_tabs {
  tab = open_tab("/")
  model = Round(1)
  cell = grid.cell_at(model.pool.vents[0].place)
  expected = ramp.color_of(model.water.at(cell))
  seen = tab.color_at(css("canvas"), cell.center().x, cell.center().y)
  expect (Int(seen.g) - Int(expected.green)).abs() < 8
}

test "each monkey is painted where she is" with test_tabs {
  tab = open_tab("/")
  for it in Round(1).troop.monkeys {
    nose = it.position - Vector { y: 0.3 * it.character.size }
    seen = tab.color_at(css("canvas"), nose.x, nose.y)
    expect "#{seen.r.hex(2)}{seen.g.hex(2)}{seen.b.hex(2)}" == monkey.coat_of(it.character).face
  }
}
