// How a monkey decides where to go, from the water that she can feel.
import ./boulder { Boulder, is_clear_line }
import ./grid { Cell }
import ./pool { Pool }
import ./ticks { ticks_a_second }
import ./troop { Monkey, is_held_by }
import ./vector { Vector }
import ./warmth { Warmth }
import ./water { Water }

// A smaller difference than this isn't worth moving for.
const noticeable = 400

// A seat's comfort is worth no more warmth than this, so that a fresh ribbon can beat it.
const greatest_comfort = 13_000

// Nobody cares to sit in a vent's bubbles.
const bubbles_radius = 70.0

// A place in the open water, or a seat.
pub data Spot { place: Vector, seat: Int? = none }
pub data Felt { spot: Spot, warmth: Warmth }

// The points that a monkey feels, as fractions of her reach. They're set out like a sunflower's
// seeds, closely enough that a ribbon can't slip between them.
const whisker_count = 110
const golden_angle = 2.399963

const whiskers: List<Vector> = List.filled_by(whisker_count, i => {
  Vector.from_angle(golden_angle * F64(i)) * (F64(i + 1) / F64(whisker_count)).sqrt()
})

// What the claims mean by nearby: the cell that she's in, and those whose middles are within her
// reach. It's spelled out, with no helper of the code's, so that no one slip can widen both.
pub spec fn is_nearby(monkey: Monkey, cell: Cell) -> Bool {
  (x, y) = (monkey.position.x, monkey.position.y)
  is_under_her =
    cell.column == (x / 6.0).to_int_clamped(0, 143) and cell.row == (y / 6.0).to_int_clamped(0, 119)
  (across, down) = (x - (F64(cell.column) + 0.5) * 6.0, y - (F64(cell.row) + 0.5) * 6.0)
  is_under_her or (across * across + down * down).sqrt() <= monkey.character.reach
}

// Nobody feels water that's more than 23 cells from her own, in a picture that's 144 by 120.
pub proof fn nearby_is_near(monkey: Monkey, cell: Cell) {
  require 0.0 <= monkey.position.x < 864.0 and 0.0 <= monkey.position.y < 720.0
  require is_nearby(monkey, cell)
  claim (cell.column - grid.cell_at(monkey.position).column).abs() <= 23
  claim (cell.row - grid.cell_at(monkey.position).row).abs() <= 23

  (x, y) = (monkey.position.x, monkey.position.y)
  (across, down) = (x - (F64(cell.column) + 0.5) * 6.0, y - (F64(cell.row) + 0.5) * 6.0)
  prove 0.0 < monkey.character.reach <= 132.0
  prove across.abs() <= 900.0 and down.abs() <= 900.0
  if (across * across + down * down).sqrt() <= 132.0 {
    prove across * across + down * down <= 17425.0
    prove across.abs() <= 132.1
    prove down.abs() <= 132.1
    prove (F64(grid.cell_at(monkey.position).column) + 0.5 - x / 6.0).abs() <= 0.51
    prove (F64(grid.cell_at(monkey.position).row) + 0.5 - y / 6.0).abs() <= 0.51
  }
}

fn can_feel(monkey: Monkey, cell: Cell) -> Bool {
  claim result == is_nearby(monkey, cell)

  cell == grid.cell_at(monkey.position)
    or cell.center().distance_to(monkey.position) <= monkey.character.reach
}

// Nothing hides her own cell from her, and any other goes by its middle.
pub fn is_in_view(monkey: Monkey, cell: Cell, boulders: [Boulder]) -> Bool {
  cell == grid.cell_at(monkey.position) or is_clear_line(boulders, monkey.position, cell.center())
}

// She notices a place that's nearby, if no boulder hides either it or the cell that it's in.
pub spec fn notices(monkey: Monkey, place: Vector, pool: Pool) -> Bool {
  is_nearby(monkey, grid.cell_at(place))
    and is_in_view(monkey, grid.cell_at(place), pool.boulders)
    and is_clear_line(pool.boulders, monkey.position, place)
}

// Where the monkey would like to be, or none if nowhere tempts her.
pub fn wish(monkey: Monkey, seniors: [Monkey], pool: Pool, water: Water) -> Spot? {
  claim if result is some(spot) { notices(monkey, spot.place, pool) }
  claim if result is some(spot) { is_open_to_her(monkey, spot, seniors, pool) }

  // She only swims to open water, or leaves her seat, for somewhere warmer than where she is.
  claim if result is some(spot) {
    is_resting = spot.seat is not none and (monkey.seat is none or monkey.seat == spot.seat)
    is_resting or water.at(grid.cell_at(spot.place)) > water.at(grid.cell_at(monkey.position))
  }

  // She has a wish if she feels anywhere that's 0.04 degrees warmer, or feels her own seat.
  claim every spot in spots_in_reach(monkey, seniors, pool) {
    if water.at(grid.cell_at(spot.place)) > water.at(grid.cell_at(monkey.position)) + 400 {
      result is not none
    }
  }

  claim if feels_own_seat(monkey, pool) and not is_held_by(seniors, monkey.seat else 0) {
    result is not none
  }

  // Once she has rested for 11 seconds, water that's over 1.3 degrees warmer always gets her up.
  claim if monkey.seat is some(seat) and feels_own_seat(monkey, pool) and monkey.ticks >= 330 {
    own = max(water.at(grid.cell_at(pool.seats[seat])), water.at(grid.cell_at(monkey.position)))
    every spot in spots_in_reach(monkey, seniors, pool) {
      if water.at(grid.cell_at(spot.place)) > own + 13_000 {
        result is some(chosen) and chosen.seat != seat
      }
    }
  }

  // If she picks open water, it's the warmest that she feels.
  claim if result is some(chosen) and chosen.seat is none {
    every spot in spots_in_reach(monkey, seniors, pool) {
      water.at(grid.cell_at(spot.place)) <= water.at(grid.cell_at(chosen.place))
    }
  }

  choose(
    monkey,
    water.at(grid.cell_at(monkey.position)),
    feel(spots_in_reach(monkey, seniors, pool), water),
  )
}

// A spot that's a seat is where that seat really is, and no senior is in it or in her way.
pub spec fn is_open_to_her(monkey: Monkey, spot: Spot, seniors: [Monkey], pool: Pool) -> Bool {
  seat = spot.seat else return true
  0 <= seat < pool.seats.size
    and identical(spot.place, pool.seats[seat])
    and monkey.may_sit(seat, spot.place, seniors)
    and every senior in seniors { senior.seat != seat }
}

pub spec fn feels_own_seat(monkey: Monkey, pool: Pool) -> Bool {
  seat = monkey.seat else return false
  0 <= seat < pool.seats.size and notices(monkey, pool.seats[seat], pool)
}

fn feel(spots: [Spot], water: Water) -> List<Felt> {
  spots.map(spot => Felt { spot, warmth: water.at(grid.cell_at(spot.place)) })
}

pub spec fn feel_alike(monkey: Monkey, pool: Pool, one: Water, other: Water) -> Bool {
  every cell: Cell {
    if is_nearby(monkey, cell) and is_in_view(monkey, cell, pool.boulders) {
      one.at(cell) == other.at(cell)
    }
  }
}

// However the water beyond a monkey's reach, or behind a boulder, is changed, she wishes for the
// same thing.
pub proof fn far_water_is_ignored(
  monkey: Monkey,
  seniors: [Monkey],
  pool: Pool,
  one: Water,
  other: Water,
) {
  require feel_alike(monkey, pool, one, other)
  claim identical(wish(monkey, seniors, pool, one), wish(monkey, seniors, pool, other))

  // She reads the water only where she is and at these spots, which are all nearby and in view.
  spots = spots_in_reach(monkey, seniors, pool)

  // So each spot feels the same in both.
  prove every i in 0..spots.size { identical(feel(spots, one)[i], feel(spots, other)[i]) }

  // And her choice is made from those alone.
  prove identical(feel(spots, one), feel(spots, other))
}

fn spots_in_reach(monkey: Monkey, seniors: [Monkey], pool: Pool) -> List<Spot> {
  claim every spot in result { notices(monkey, spot.place, pool) }
  claim every spot in result { is_open_to_her(monkey, spot, seniors, pool) }
  claim every seat, place in pool.seats {
    if notices(monkey, place, pool) and monkey.may_sit(seat, place, seniors) {
      any spot in result { spot.seat == seat }
    }
  }

  var spots = List<Spot>()
  for whisker in whiskers {
    place = monkey.position + whisker * monkey.character.reach
    if is_open_water(pool, place) { spots.push(Spot { place }) }
  }

  for seat, place in pool.seats {
    invariant every earlier in 0..seat {
      not monkey.may_sit(earlier, pool.seats[earlier], seniors) or any spot in spots {
        identical(spot, Spot { place: pool.seats[earlier], seat: earlier })
      }
    }

    if monkey.may_sit(seat, place, seniors) { spots.push(Spot { place, seat }) }
  }

  spots.filter(spot => {
    cell = grid.cell_at(spot.place)
    can_feel(monkey, cell)
      and is_in_view(monkey, cell, pool.boulders)
      and is_clear_line(pool.boulders, monkey.position, spot.place)
  })
}

fn is_open_water(spring: Pool, place: Vector) -> Bool {
  spring.shore.extent(place) <= pool.swimming_extent
    and spring.vents.all(vent => vent.place.distance_to(place) > bubbles_radius)
}

fn choose(monkey: Monkey, here: Warmth, felt: [Felt]) -> Spot? {
  felt.filter(it => is_tempting(monkey, here, it)).max_by(it => appeal(monkey, it))?.spot
}

fn is_tempting(monkey: Monkey, here: Warmth, felt: Felt) -> Bool {
  if felt.warmth > here + noticeable { return true }
  is_restful(monkey, felt.spot) and (monkey.seat is not none or appeal(monkey, felt) >= here)
}

// A swimmer is glad of any seat, and a sitter of her own.
fn is_restful(monkey: Monkey, spot: Spot) -> Bool {
  spot.seat is not none and (monkey.seat is none or monkey.seat == spot.seat)
}

// A seat feels a little warmer than it is, and to a weary monkey even a cold one feels good.
fn appeal(monkey: Monkey, felt: Felt) -> Int {
  if felt.spot.seat is none { return felt.warmth }

  // One who has only just got up isn't ready to sit down again.
  is_curious = monkey.seat is none and monkey.ticks < 4 * ticks_a_second
  comfort = if is_curious { 0 } else { min(felt.warmth / 4, greatest_comfort) }
  relief = if is_restful(monkey, felt.spot) { weariness(monkey) + felt.warmth / 8 } else { 0 }
  max(felt.warmth + comfort, relief)
}

// How warm any seat feels to her. It builds up while she swims, and wears off while she sits.
fn weariness(monkey: Monkey) -> Int {
  seconds = min(monkey.ticks / ticks_a_second, 18)
  if monkey.seat is none { (seconds - 3) * 4000 } else { 72_000 - seconds * 7000 }
}
