// What a new player should try next.
import ./cast { Character }
import ./round { Round, youngster_index }
import ./ticks { ticks_a_second }
import ./troop { Monkey }

// A cooler wake than this won't beat the best seat.
const tempting_wake = 68_000

// A cooler wake than this won't keep anyone following.
const spent_wake = 35_000

// A cooler wake than this reads 34.0 °C, and has nothing left to lose.
const empty_wake = 500

// A swimmer who is this near the best seat will soon be in it.
const threatening_distance = 230.0

pub type Hint =
  | fill_wake
  | pass_by(Character)
  | lead_away(Character)
  | lead_clear(Character)
  | snowmelt
  | take_seat
  | enjoy
  | beware(Character)
  | turned_out(Character)
  | soaking
  | soaking_unseated

pub fn hint(round: Round) -> Hint {
  if round.chill() > 0.0 and round.water.wake >= empty_wake { return :snowmelt }

  rival = top_rival(round)
  if round.youngster_has_best_seat() {
    return if rival is some(elder) { :beware(elder.character) } else { :enjoy }
  }

  match round.holder() {
    some(holder) => {
      elder = round.troop.monkeys[holder].character
      if had_seat_lately(round) { return :turned_out(elder) }
      if round.water.wake < tempting_wake { :fill_wake } else { :pass_by(elder) }
    }
    none => {
      elders = round.troop.seniors_of(youngster_index)
      is_open = round.youngster().may_sit(round.best_seat, round.best_seat_place(), elders)
      if rival is some(elder) and (round.water.wake > spent_wake or not is_open) {
        return match round.pool.kind {
          :valley => :lead_away(elder.character)
          :mountain => :lead_clear(elder.character)
        }
      }

      :take_seat
    }
  }
}

// Advice is no use during a soak, and would change too fast to read.
pub fn soaking_hint(round: Round) -> Hint {
  if round.youngster_has_best_seat() { :soaking } else { :soaking_unseated }
}

// The highest elder who is swimming near the best seat.
fn top_rival(round: Round) -> Monkey? {
  seat = round.best_seat_place()
  round.troop.monkeys[1..].last_where(elder => {
    elder.seat is none and elder.position.distance_to(seat) < threatening_distance
  })
}

// Whether an elder has just taken the seat straight from her.
fn had_seat_lately(round: Round) -> Bool {
  entries = round.diary.entries
  any tick in max(entries.size - 2 * ticks_a_second, 1)..entries.size {
    (before, after) = (entries[tick - 1].holder, entries[tick].holder)
    before == youngster_index and after is some(next) and next != youngster_index
  }
}

pub fn Hint.words(self) -> Text {
  match self {
    :fill_wake => "Swim over the great vent to fill her wake with heat."
    :pass_by(elder) => "Now glide slowly past {elder.title}."
    :lead_away(elder) => "{elder.title} is in the water. Lead the way across the pool."
    :lead_clear(elder) => "{elder.title} is in the water. Lead the way, clear of the snowmelt."
    :snowmelt => "The snowmelt is draining her wake. Carry heat round it."
    :take_seat => "The best seat is free. Dash for it, and stop there!"
    :enjoy => "Ahh. The best seat is hers."
    :beware(elder) => "Enjoy it while it lasts. {elder.title} is close."
    :turned_out(elder) => "{elder.title} outranks her, and takes the seat."
    :soaking => "Soaking to the end…"
    :soaking_unseated => "An elder has turned her out. Skipping to the end…"
  }
}
