fn diary_of(holders: [Int?]) -> Diary {
  var diary = Diary()
  water = Water()
  for holder in holders {
    diary.note(Entry { holder, place: Vector {}, is_gliding: true }, water)
  }

  diary
}

test "each monkey's time is added up, and an empty seat counts for nobody" {
  diary = diary_of([2, 2, none, 0, 0, 0, 2, none, 2, 0])
  expect [0, 1, 2].map(who => diary.ticks_in_best_seat(who)) == [4, 0, 4]
  expect diary.spells().map(spell => (spell.holder, spell.start, spell.ticks))
    == [(2, 0, 2), (0, 3, 3), (2, 6, 1), (2, 8, 1), (0, 9, 1)]
}

type Holder = Int where 0 <= it <= 2

test "the timeline's spells cover just the ticks that each monkey had the seat" (
  holders: List<Holder?>,
) {
  spells = diary_of(holders.map(holder => holder.map(who => Int(who)))).spells()
  for tick, holder in holders {
    covering = spells.filter(spell => spell.start <= tick < spell.start + spell.ticks)
    expect covering.size <= 1 and covering.first()?.holder == holder.map(who => Int(who))
  }

  expect spells.sum(spell => spell.ticks) == holders.count(holder => holder is not none)
}

test "the heat map is the mean over the round, and not its last moment" {
  place = Vector { x: 63.0, y: 33.0 }
  var hot = Water(), diary = Diary()
  hot.feed(place, 4.0, 1.0)
  entry = Entry { holder: none, place, is_gliding: true }
  for _ in 0..30 { diary.note(entry, hot) }
  for _ in 0..90 { diary.note(entry, Water()) }
  expect diary.heat_map()[5 * grid.columns + 10] == 25_000
  expect diary.heat_map().sum() == 25_000
}

expect Diary().heat_map().max() == 0 and Diary().spells().is_empty()
