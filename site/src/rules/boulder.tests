const rock = Boulder { center: Vector { x: 128.0, y: 128.0 }, radius: 50.0 }

fn place(x: u8, y: u8) -> Vector { Vector { x: F64(x), y: F64(y) } }

test "a line is blocked just when a walk along it steps inside" (a: u8, b: u8, c: u8, d: u8) {
  (from, to) = (place(a, b), place(c, d))
  gaps = List.filled_by(1001, step => rock.gap_to(from + (to - from) * (F64(step) / 1000.0)))
  if gaps.any(gap => gap < -0.001) { expect rock.blocks(from, to) }
  if gaps.all(gap => gap > 0.001) { expect not rock.blocks(from, to) }
}

expect rock.blocks(place(0, 79), place(255, 79)) and not rock.blocks(place(0, 77), place(255, 77))
expect not rock.blocks(place(0, 128), place(77, 128))

test "a step into a boulder slips along its edge, and a leap doesn't clear it" {
  expect step([rock], place(77, 128), place(82, 131)) == place(77, 131)
  expect step([rock], place(77, 128), place(250, 128)) == place(77, 128)
}
