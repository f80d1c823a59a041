// What happened in a round, for the report at its end.
import ./grid { cell_count }
import ./vector { Vector }
import ./warmth { Warmth }
import ./water { Water }

// The heat map needs far fewer samples than there are ticks.
const ticks_between_samples = 6

// One tick. `holder` is the monkey who was in the best seat, and the rest is about the youngster.
pub data Entry { holder: Int?, place: Vector, is_gliding: Bool }

// An unbroken run of ticks in which one monkey had the best seat.
pub data Spell { holder: Int, start: Int, ticks: Int }

pub type Diary {
  pub readonly entries: List<Entry> = [],
  warmth_totals: List<Int> = List.filled(cell_count, 0),
  samples: Int = 0,
}

pub fn Diary.new() -> Diary { Diary {} }

pub fn Diary.note(edit self, entry: Entry, water: Water) {
  claim identical(@entries, old @entries + [entry])

  if @entries.size % ticks_between_samples == 0 {
    for index, warmth in water.cells { @warmth_totals[index] += warmth }
    @samples += 1
  }

  @entries.push(entry)
}

pub fn Diary.ticks_in_best_seat(self, who: Int) -> Size {
  @entries.count(entry => entry.holder == who)
}

pub fn Diary.spells(self) -> List<Spell> {
  var spells = List<Spell>()
  for tick, entry in @entries {
    holder = entry.holder else continue
    if tick > 0 and @entries[tick - 1].holder == holder {
      spells[spells.size - 1].ticks += 1
    } else {
      spells.push(Spell { holder, start: tick, ticks: 1 })
    }
  }

  spells
}

// Each cell's mean warmth over the round.
pub fn Diary.heat_map(self) -> List<Warmth> {
  @warmth_totals.map(total => total / max(@samples, 1))
}
