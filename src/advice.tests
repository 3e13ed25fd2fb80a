import random
import server/scenarios
import ./chord { End }
import ./helpers/asteroids { Asteroid, mistimed, saw_chord, saw_miss }
import ./helpers/nights { Report, Station, at_100, cedar_is_late, five_chords_and_a_miss }
import ./main

// Takes each chord's track and middle. They're 30 km long, so a fifteenth is 2 km and a fiftieth
// 0.6.
fn chords_at(middles: [(F64, F64)]) -> List<Chord> {
  middles.map(((track, x)) => Chord {
    track,
    front: End { x: x + 15.0, sigma: 0.01 },
    back: End { x: x - 15.0, sigma: 0.01 },
  })
}

// Each observer is named by their place in the list.
fn advise(chords: [Chord]) -> Suspect? {
  suspect(List.filled_by(chords.size, i => saw_chord(chords[i], "{i}")) + [saw_miss(40.0)])
}

fn first_is_off(x: F64) -> List<Chord> {
  chords_at([(0.0, x), (-10.0, -5.0), (2.0, 1.0), (8.0, 4.0)])
}

expect advise([]) is none
expect advise(first_is_off(9.0)[..3]) is none

test "a chord is out of line beyond a fifteenth of the greatest length" {
  side = each(-1.0, 1.0)
  expect advise(first_is_off(2.0 * side)) is none
  expect advise(first_is_off(2.0625 * side)) == Suspect { name: "0", ahead: 2.0625 * side }
}

test "a chord is out of line beyond five times the others' distances" {
  others = chords_at([(-8.0, 1.0), (-4.0, -1.0), (4.0, -1.0), (8.0, 1.0)])
  expect advise(chords_at([(0.0, 5.0)]) + others) is none
  expect advise(chords_at([(0.0, 5.0625)]) + others) == Suspect { name: "0", ahead: 5.0625 }
}

test "a chord is firm by its timing and its clock together" {
  var chords = first_is_off(3.0)
  (clock_sigma, is_named) = each((0.33, true), (0.34, false))
  edit line = chords[each(0..4)]
  (line.front.sigma, line.back.sigma, line.clock_sigma) = (0.6, 0.8, clock_sigma)
  expect (advise(chords) is not none) == is_named
}

test "a chord that isn't firm stays out of the line, but its length counts" {
  var loose = mistimed(chords_at([(4.0, 0.0)])[0], 50.0, 20.0)
  expect advise(first_is_off(3.0) + [loose]) == Suspect { name: "0", ahead: 3.0 }
  loose.front.x += 15.0
  expect advise(first_is_off(3.0) + [loose]) is none
}

test "a chord isn't compared with others that share one track" {
  rounding = each(0.0, 1e-12)
  expect advise(chords_at([(9.0, 7.0), (1.0, 0.0), (1.0, 0.1), (1.0 + rounding, 0.2)])) is none
  expect advise(chords_at([(9.0, 7.0), (1.0, 0.0), (1.0, 0.0), (1.0 + rounding, 3.0)]))?.name == "3"
}

test "a chord is skipped if the others span less than a tenth of the greatest length" {
  (span, is_named) = each((0.1, false), (2.99, false), (3.0, true))
  chords = chords_at([(20.0, 5.0), (span / 2.0, 0.0), (span, 0.0), (0.0, 0.0)])
  expect advise(chords) == if is_named { Suspect { name: "0", ahead: 5.0 } } else { none }
}

test "a chord that isn't firm adds nothing to the span, but its length counts" {
  var loose = mistimed(chords_at([(-9.0, 0.0)])[0], 0.0, 20.0)
  expect advise(chords_at([(20.0, 5.0), (0.0, 0.0), (1.0, 0.0), (2.0, 0.0)]) + [loose]) is none

  wider = chords_at([(20.0, 5.0), (0.0, 0.0), (1.5, 0.0), (3.0, 0.0)])
  expect advise(wider + [loose])?.name == "0"
  loose.front.x += 1.0
  expect advise(wider + [loose]) is none
}

test "a skipped chord is never out of line, and still counts when the others are compared" {
  chords = chords_at([(20.0, 0.0), (0.0, 0.0), (0.5, 0.0), (1.0, 4.0)])
  expect advise(chords) == Suspect { name: "3", ahead: 4.0 }
}

test "nobody is named if two chords are out of line" {
  expect advise(chords_at([(8.0, 4.0), (8.0, 0.0), (-8.0, 0.0), (-8.0, 0.0)])) is none
}

test "of well-spread chords on any ellipse, only one with a bad clock is named" (seed: u32) {
  var rng = random.new(seed)
  truth = Asteroid { x: 1e5 * rng.normal(), angle: 7.0 * rng.float() }
  var chords = truth.chords([-15.0, -10.0, -4.0, 1.0, 6.0, 11.0])
  expect advise(chords) is none

  (at, error) = (rng.below(6), each(-1.0, 1.0) * (3.5 + 100.0 * rng.float()))
  chords[at] = mistimed(chords[at], error)
  found = advise(chords) else panic("nobody is named")
  expect found.name == "{at}" and found.ahead.is_near(error, 1e-6)
}

// --- The advice in the report ---

test "the clock to check is named, though there's no outline" with scenarios {
  scenarios.run(main.main, autostart: false, () => {
    Report { exit_code, summary, .. } = at_100.report(cedar_is_late())
    expect exit_code == 1 and summary.starts_with("From 5 chords and 1 miss: only a minimum size.")
    expect summary.lines()[3..]
      == ["Check Cedar's clock: its chord is 1.000 s later than the others suggest."]
  })
}

test "one bad clock among four is named only if no other chord is out of line" with scenarios {
  scenarios.run(main.main, autostart: false, () => {
    var stations = five_chords_and_a_miss()
    for at in [1, 3] { stations[at].set_clock_ahead(-400ms) }
    [ash, birch, cedar, dogwood, elm, _] = stations else panic("there are six")

    Report { exit_code, summary, .. } =
      at_100.report([ash, cedar, dogwood, Station { ..elm, uncertainty_s: 0.001 }])
    expect exit_code == 0
    expect summary.lines()[7..] == [
      "Elm's chord fits best 0.000 s later.",
      "Check Dogwood's clock: its chord is 0.400 s earlier than the others suggest.",
    ]

    farther = at_100.saw("Dogwood", -8.0, [(98.502, 101.964)])
    unnamed = at_100.run([ash, birch, farther, elm])
    expect unnamed.exit_code == 0 and not unnamed.stdout.contains("Check")
  })
}

test "three observers within 100 m don't get a good chord 20 km away named" with scenarios {
  scenarios.run(main.main, autostart: false, () => {
    stations = [
      at_100.saw("Ash", 10.05, [(97.879, 101.541)]),
      at_100.saw("Birch", 10.0, [(97.867, 101.533)]),
      at_100.saw("Cedar", 9.95, [(97.855, 101.526)]),
      at_100.saw("Dogwood", -10.0, [(98.1, 101.3)]),
    ]
    Report { exit_code, summary, .. } = at_100.report(stations)
    expect exit_code == 0 and summary.starts_with("From 4 chords and 0 misses: a circle.")
    expect not summary.contains("Check")
  })
}
