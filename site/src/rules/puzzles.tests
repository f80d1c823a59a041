// What README.md promises of mountain springs 1 to 24. As in replays.tests, the scores are those of
// the release, so if one fails, mend the code.
import ./award
import ./players
import ./pool { Pool, SpringNumber }
import ./round { Round }
import ./shore { middle }
import ./vector { Vector }
import ../wording

// A route that suits a spring goes from the best seat to `bend`, and then to `end`. `suited` is the
// ticks that it scores, and `straight` is those that the valley's straight route does.
data Solution {
  number: SpringNumber,
  bend: (Int, Int),
  end: (Int, Int),
  suited: Int,
  straight: Int,
}

const solutions: List<Solution> = [
  Solution { number: 1, bend: (520, 240), end: (360, 530), suited: 2319, straight: 657 },
  Solution { number: 2, bend: (490, 300), end: (640, 470), suited: 2360, straight: 2047 },
  Solution { number: 3, bend: (190, 480), end: (630, 320), suited: 2197, straight: 113 },
  Solution { number: 4, bend: (280, 410), end: (640, 360), suited: 1120, straight: 91 },
  Solution { number: 5, bend: (380, 150), end: (190, 380), suited: 2249, straight: 170 },
  Solution { number: 6, bend: (340, 250), end: (610, 240), suited: 1475, straight: 42 },
  Solution { number: 7, bend: (450, 200), end: (290, 520), suited: 1766, straight: 36 },
  Solution { number: 8, bend: (680, 470), end: (270, 250), suited: 2169, straight: 44 },
  Solution { number: 9, bend: (630, 410), end: (280, 530), suited: 1444, straight: 919 },
  Solution { number: 10, bend: (230, 380), end: (650, 320), suited: 1725, straight: 55 },
  Solution { number: 11, bend: (290, 450), end: (530, 540), suited: 1740, straight: 291 },
  Solution { number: 12, bend: (380, 480), end: (280, 220), suited: 1837, straight: 94 },
  Solution { number: 13, bend: (470, 450), end: (420, 160), suited: 1221, straight: 1160 },
  Solution { number: 14, bend: (580, 310), end: (270, 490), suited: 1609, straight: 14 },
  Solution { number: 15, bend: (620, 190), end: (410, 170), suited: 1949, straight: 94 },
  Solution { number: 16, bend: (240, 390), end: (640, 310), suited: 2196, straight: 147 },
  Solution { number: 17, bend: (280, 460), end: (510, 560), suited: 1654, straight: 52 },
  Solution { number: 18, bend: (610, 410), end: (260, 220), suited: 1546, straight: 20 },
  Solution { number: 19, bend: (410, 160), end: (250, 490), suited: 2242, straight: 444 },
  Solution { number: 20, bend: (550, 490), end: (270, 250), suited: 1478, straight: 79 },
  Solution { number: 21, bend: (630, 430), end: (230, 330), suited: 1862, straight: 1487 },
  Solution { number: 22, bend: (500, 250), end: (580, 520), suited: 1742, straight: 265 },
  Solution { number: 23, bend: (250, 430), end: (610, 500), suited: 1218, straight: 47 },
  Solution { number: 24, bend: (550, 270), end: (230, 440), suited: 1802, straight: 128 },
]

fn place(pair: (Int, Int)) -> Vector { Vector { x: F64(pair.0), y: F64(pair.1) } }

test "left in peace, the top elder keeps the great vent's seat all round" {
  set_time_limit(120s)
  var round = Round(each(1..=24), kind: :mountain)
  expect round.best_seat == 0
  while not round.is_over() {
    round.advance(none)
    expect round.holder() == round.pool.elders.size
  }
}

test "each route scores what the list says" {
  set_time_limit(120s)
  solution = each(solutions)
  var suited = Round(solution.number, kind: :mountain)
  var straight = copy suited
  players.play_route(edit suited, [place(solution.bend), place(solution.end)])
  players.play_attentively(edit straight)
  expect (suited.score(), straight.score()) == (solution.suited, solution.straight)
}

test "each spring can earn a yuzu, and the straight route earns under half as much on average" {
  expect solutions.map(it => Int(it.number)) == List.filled_by(24, i => i + 1)
  expect solutions.all(it => award.yuzu_for(it.suited) >= 1)
  (suited, straight) = (solutions.sum(it => it.suited), solutions.sum(it => it.straight))
  expect 2 * straight <= suited
  expect (wording.seconds(straight / 24), wording.seconds(suited / 24)) == ("11.8 s", "59.6 s")
}

test "the good route bends toward the great vent in some springs, and away from it in others" {
  toward_vent = solutions.count(solution => {
    spring = Pool(solution.number, kind: :mountain)
    aside = (spring.seat_by_great_vent() - middle).turned()
    (place(solution.bend) - middle).dot(aside) * (spring.great_vent() - middle).dot(aside) > 0.0
  })

  expect 8 <= toward_vent <= 16
}
