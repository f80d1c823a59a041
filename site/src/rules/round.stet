// One round of the game, a tick at a time.
import ./boulder { is_safe_step }
import ./cast
import ./currents { Currents, calm_velocity }
import ./diary { Diary, Entry }
import ./feeling
import ./grid { Touched }
import ./pool { Kind, Pool, SpringNumber }
import ./shore
import ./snowmelt
import ./swimming
import ./ticks { tick_seconds, ticks_a_second }
import ./troop { Monkey, Troop }
import ./turns { after_turn, elders_took_turns, made_way }
import ./vector { Vector }
import ./warmth { Warmth }
import ./water { Water }

pub const round_seconds = 90
pub const round_ticks = round_seconds * ticks_a_second

// The vents run for this long before anyone gets in, so that their plumes have formed.
const warm_up_ticks = 9 * ticks_a_second

const mouth_radius = 24.0
const mouth_strength = 0.3

// Warmth also seeps up through the floor, most of all near the great vent. It's faint, but it's
// what leads a stranded elder home. It changes so slowly that it needn't be let in at every tick.
const seep_radius = 760.0
const seep_strength = 0.003
const ticks_between_seeps = 10

// Once she's round a boulder, she takes this long to get back on course.
const straightening_ticks = 15

// A monkey goes by her index in the troop, and the youngster is the first.
pub const youngster_index = 0

// `best_seat` is an index into the pool's seats. `churn` is that of the youngster's latest strokes,
// and `detour_ticks` counts down from when a boulder last turned her.
pub type Round {
  pub readonly pool: Pool,
  pub readonly water: Water,
  pub readonly currents: Currents,
  pub readonly troop: Troop = Troop(),
  pub readonly diary: Diary = Diary(),
  pub readonly best_seat: Int = 0,
  pub readonly tick: Int = -warm_up_ticks,
  pub readonly churn: F64 = 0.0,
  detour_ticks: Int = 0,
  icy_cells: List<Touched> = [],
}
  // However the water is stirred, the best seat stays the best seat, and ranks stay as they are.
  claim every pub method {
    identical(@pool, old @pool)
      and @best_seat == old @best_seat
      and turns.keeps_ranks(old @troop, @troop)
  }

pub fn Round.new(number: SpringNumber, kind: Kind = :valley) -> Round {
  claim result.tick == 0 and result.score() == 0
  claim has_warmest_seat_as_best(result)
  claim turns.is_out_of_boulders(result.troop, result.pool)

  spring = Pool(number, kind: kind)
  var round = Round {
    pool: spring,
    water: Water(boulders: spring.boulders),
    currents: Currents(spring),
    icy_cells: snowmelt.icy_cells(spring.streams),
  }

  while round.tick < 0 { round.move_water() }
  round.seat_troop()
  round
}

pub spec fn has_warmest_seat_as_best(round: Round) -> Bool {
  best = round.pool.seats.get(round.best_seat) else return false
  every seat in round.pool.seats {
    round.water.at(grid.cell_at(seat)) <= round.water.at(grid.cell_at(best))
  }
}

// The elders take the warmest seats in order of rank, and the youngster is left in the cold middle.
fn Round.seat_troop(edit self) {
  claim has_warmest_seat_as_best(self)
  claim if pool.has_room_to_start(@pool) and old @troop.monkeys.is_empty() {
    turns.is_out_of_boulders(@troop, @pool)
  }

  warmest_first = List
    .filled_by(@pool.seats.size, seat => seat)
    .sorted_by(seat => -@water.at(grid.cell_at(@pool.seats[seat])))
  @best_seat = warmest_first[0]
  @troop.join(cast.youngster, shore.middle)
  for i, elder in @pool.elders {
    seat = warmest_first[@pool.elders.size - 1 - i]
    @troop.join(elder, @pool.seats[seat])
    @troop.make(i + 1, :sit(seat, @pool.seats[seat]), boulders: @pool.boulders)
  }
}

pub fn Round.youngster(self) -> Monkey { @troop.monkeys[youngster_index] }
pub fn Round.best_seat_place(self) -> Vector { @pool.seats[@best_seat] }

// The index of the monkey who's in the best seat.
pub fn Round.holder(self) -> Int? { @troop.sitter(@best_seat) }

pub fn Round.youngster_has_best_seat(self) -> Bool { @holder() == youngster_index }
pub fn Round.is_gliding(self) -> Bool { @churn < 0.08 }
pub fn Round.score(self) -> Size { @diary.ticks_in_best_seat(youngster_index) }

// How icy the snowmelt is where the youngster is.
pub fn Round.chill(self) -> F64 { snowmelt.chill_at(@pool.streams, @youngster().position) }

pub fn Round.mean_warmth(self, seat: Int) -> Warmth {
  @diary.heat_map()[grid.cell_at(@pool.seats[seat]).index()]
}

pub fn Round.is_over(self) -> Bool { @tick >= round_ticks }

// `aim` is where the player is leading the youngster, if anywhere.
pub fn Round.advance(edit self, aim: Vector?) {
  // A round is 2,700 ticks long, and nothing changes after that.
  claim if old @tick >= 2700 { identical(self, old self) } else { @tick == old @tick + 1 }

  // Heat comes in only at the vents.
  claim before Water.feed(vent: place) {
    any vent in old @pool.vents { identical(vent.place, place) }
  }

  // She scores one for each tick that she ends in the best seat, and for no other.
  claim if not old @is_over() {
    @score() == old @score() + (if @youngster().seat == @best_seat { 1 } else { 0 })
  }

  // Each monkey makes her own move, and nothing else moves her but her seniors.
  claim if not old @is_over() { elders_took_turns(old self, @troop) }
  claim if not old @is_over() { turns.youngster_took_turn(old self, @troop, aim) }

  // A seat is taken only from beside it, and an elder leaves hers only with cause.
  claim if not old @is_over() { turns.sat_from_beside(old self, @troop) }
  claim if not old @is_over() { turns.left_with_cause(old self, @troop) }

  // Nobody takes a seat from under a senior.
  claim if not old @is_over() { turns.waited_for_seniors(old self, @troop) }

  // Nobody passes through a boulder, or ends up inside one.
  claim turns.crossed_no_boulder(old self, @troop)
  claim if turns.is_out_of_boulders(old @troop, @pool) { turns.is_out_of_boulders(@troop, @pool) }

  if @is_over() { return }

  @move_elders()
  @paddle(aim)
  @move_water()
  entry = Entry { holder: @holder(), place: @youngster().position, is_gliding: @is_gliding() }
  @diary.note(entry, @water)
}

// The elders move from the top down, so that each junior makes way for where her seniors now are.
// The youngster's eddies don't carry them, or she could push them aside.
fn Round.move_elders(edit self) {
  claim identical(self, Round { ..old self, troop: @troop })
  claim elders_took_turns(old self, @troop)
  claim turns.left_with_cause(old self, @troop)
  claim turns.crossed_no_boulder(old self, @troop)

  for who in reverse 1..@troop.monkeys.size {
    // Those from `who` up have had their turns, and the rest have only made way for them.
    invariant identical(self, Round { ..old self, troop: @troop })
    invariant @troop.monkeys.size == old @troop.monkeys.size
    invariant every i, monkey in @troop.monkeys {
      if i < who {
        identical(monkey, made_way(old @troop.monkeys[i], @troop.monkeys[who..]))
      }
    }

    invariant every i in who..@troop.monkeys.size {
      identical(@troop.monkeys[i], after_turn(old self, i, @troop.monkeys[i + 1..]))
    }

    invariant every i in who..@troop.monkeys.size {
      turns.had_cause(old self, old @troop.monkeys[i], @troop.monkeys[i], @troop.monkeys[i + 1..])
    }

    invariant every i in who..@troop.monkeys.size {
      is_safe_step(@pool.boulders, old @troop.monkeys[i].position, @troop.monkeys[i].position)
    }

    spec before = @troop
    elder = @troop.monkeys[who]
    wish = feeling.wish(elder, @troop.seniors_of(who), @pool, @water)
    current = calm_velocity(@pool, grid.cell_at(elder.position))
    @troop.make(
      who,
      swimming.elder_move(elder, wish, @pool.shore, @pool.boulders, current),
      boulders: @pool.boulders,
    )
    prove if wish is some(spot) and elder.seat is not none and spot.seat != elder.seat {
      turns.feels_warmer_water(old @troop.monkeys[who], @pool, @water)
    } by {
      prove wish is some(spot) and feeling.notices(old @troop.monkeys[who], spot.place, @pool)
    }

    prove if turns.is_settled(elder, @pool) { wish is not none }
    prove turns.had_cause(
      old self,
      old @troop.monkeys[who],
      @troop.monkeys[who],
      before.monkeys[who + 1..],
    )
    prove identical(@troop.monkeys[who + 1..], before.monkeys[who + 1..])
    prove identical(@troop.monkeys[who], after_turn(old self, who, before.monkeys[who + 1..]))
    prove every i in who + 1..@troop.monkeys.size {
      identical(@troop.monkeys[i + 1..], before.monkeys[i + 1..])
    }

    prove every i in who + 1..@troop.monkeys.size {
      identical(@troop.monkeys[i], before.monkeys[i])
    }
  }
}

// This is all that the player can do.
fn Round.paddle(edit self, aim: Vector?) {
  claim water.adds_no_heat(old @water, @water)
  claim every who in 1..old @troop.monkeys.size {
    identical(@troop.monkeys[who], old @troop.monkeys[who])
  }

  last_velocity = @youngster().velocity
  elders = @troop.seniors_of(youngster_index)
  current = @currents.velocity(grid.cell_at(@youngster().position))
  move = swimming.youngster_move(@youngster(), elders, aim, @pool, @water, current)
  is_on_detour = swimming.is_on_detour(@youngster(), aim, @pool.boulders)
  @detour_ticks = if is_on_detour { straightening_ticks } else { max(@detour_ticks - 1, 0) }
  @troop.make(youngster_index, move, boulders: @pool.boulders)
  youngster = @youngster()
  roughness = if @detour_ticks > 0 {
    swimming.detour_churn(youngster.velocity)
  } else {
    swimming.churn(last_velocity, youngster.velocity)
  }

  @churn += (roughness - @churn) * 0.25
  @currents.paddle(youngster.position, youngster.velocity, tick_seconds)
  @water.chill_wake(@chill())
  @water.stir(youngster.position, @churn)
}

fn Round.move_water(edit self) {
  @currents.advance(tick_seconds)
  @water.flow(cell => @currents.velocity(cell) * tick_seconds)
  @water.settle()
  @water.chill(@icy_cells)
  for vent in @pool.vents {
    vigor = vent.vigor(ticks.seconds(@tick))
    @water.feed(vent.place, mouth_radius, mouth_strength * vigor * vigor)
  }

  if @tick % ticks_between_seeps == 0 {
    @water.feed(@pool.great_vent(), seep_radius, seep_strength)
  }

  @tick += 1
}
