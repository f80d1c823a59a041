// Who's who. `reach` is how far a monkey can feel the water, and `pace` is how fast she swims, in
// units a second.
pub table Character | title: Str | habit: Str             | size: F64 | reach: F64 | pace: F64 {
  mame              | "Mame"     | "the youngest"         | 20.0      | 70.0       | 270.0
  goro              | "Goro"     | "slow to move"         | 32.0      | 96.0       | 58.0
  ume               | "Ume"      | "feels heat from afar" | 28.0      | 132.0      | 62.0
  kenta             | "Kenta"    | "a strong swimmer"     | 29.0      | 104.0      | 92.0
  hana              | "Hana"     | "quick and curious"    | 26.0      | 120.0      | 84.0
  taro              | "Taro"     | "half asleep"          | 30.0      | 84.0       | 64.0
  sumi              | "Sumi"     | "in no hurry"          | 27.0      | 112.0      | 54.0
}

pub const youngster = Character.mame
pub const elders: List<Character> = Character.all.filter(character => character != youngster)
