// What an observer's `set_aside` changes.
import server/scenarios { CommandResult }
import ./chord { Chord, Observation }
import ./conclusion { Conclusion, conclude }
import ./fit { Room }
import ./helpers/asteroids {
  Asteroid, conclude_from, motion, round, saw_chord, saw_miss, thin_chords,
}
import ./helpers/cameras { rippled, without }
import ./helpers/nights { Station, at_100, at_zero, cedar_is_late, five_chords_and_a_miss, watched }
import ./main

fn Station.set_aside(self) -> Station { Station { ..self, is_set_aside: true } }

// Checks that setting one observer aside only marks their row in the table, and that the rest is as
// if they'd been deleted. Returns the exit code, and what follows the table.
fn check_as_if_deleted(stations: [Station], at: Int) -> (Int, Text) {
  (before, after) = (stations[..at], stations[at + 1..])
  ran = at_100.run(before + [stations[at].set_aside()] + after)
  (observers, some(rest)) = ran.stdout.cut_text("\n\n") else panic("there's no summary")

  marked = at_100.report(stations).observers.lines().map(row => {
    if row.starts_with(stations[at].name) { "{row} (set aside)" } else { "{row}" }
  })

  expect observers == marked.join("\n")

  deleted = at_100.run(before + after)
  expect ran.exit_code == deleted.exit_code and deleted.stdout.cut_text("\n\n").1 == rest
  (ran.exit_code, rest)
}

test "with everyone set aside, there's no size" with scenarios {
  scenarios.run(main.main, autostart: false, () => {
    ash = at_100.saw("Ash", 10.0, [(97.41, 101.138)])
    stdout =
      "{at_100.report([ash]).observers} (set aside)\n\nFrom 0 chords and 0 misses: no size.\n"
    expect at_100.run([ash.set_aside()]) == CommandResult { exit_code: 1, stdout }
  })
}

test "a bad record that's set aside still exits with 2" with scenarios {
  scenarios.run(main.main, autostart: false, () => {
    var birch = at_100.saw("Birch", 10.0, []).set_aside()
    birch.record.frames.reverse()
    stderr = "shadow: night/1.csv: line 3: the time must be later than the one before it\n"
    expect at_100.run([at_100.saw("Ash", 16.0, [(97.644, 100.265)]), birch])
      == CommandResult { exit_code: 2, stderr }
  })
}

// --- A chord that's set aside is as if deleted ---

test "setting a bad clock's chord aside gives the others' ellipse, with no advice" with scenarios {
  scenarios.run(main.main, autostart: false, () => {
    (exit_code, rest) = check_as_if_deleted(cedar_is_late(), 2)
    expect exit_code == 0 and rest.starts_with("From 4 chords and 1 miss: an ellipse.")
    expect not rest.contains("Cedar")
  })
}

test "a chord that's set aside is timed by its corrected clock, and doesn't slide" with scenarios {
  scenarios.run(main.main, autostart: false, () => {
    birch = at_100.saw("Birch", 2.0, [(98.7, 102.7)])
    stations = [
      at_100.saw("Ash", 14.0, [(98.1, 101.3)]),
      Station { ..birch, correction_s: -1.0, uncertainty_s: 0.2 },
      at_100.saw("Cedar", -14.0, [(98.5, 100.9)]),
    ]
    (exit_code, rest) = check_as_if_deleted(stations, 1)
    expect exit_code == 0 and rest.starts_with("From 2 chords and 0 misses: a circle.")
    expect not rest.contains("Birch")
  })
}

test "a chord that's set aside isn't the minimum size, and an unused record is marked too"
    with scenarios {
  scenarios.run(main.main, autostart: false, () => {
    [ash, birch, ..] = five_chords_and_a_miss() else panic("there are six")
    record = without(rippled(at_100.camera.film([])), 99.95, 100.15)
    cedar = Station { name: "Cedar", north_km: -25.0, record, is_set_aside: true }
    (exit_code, rest) = check_as_if_deleted([ash, birch, cedar], 1)
    expect exit_code == 1 and rest.starts_with("From 1 chord and 0 misses: only a minimum size.")
    expect rest.contains("\nMinimum size  26.2")
    expect at_100.report([ash, cedar]).observers
      .ends_with("not used: a gap from 99.900 to 100.200 (set aside)")
  })
}

test "setting one of two bad clocks aside lets the other be named" with scenarios {
  scenarios.run(main.main, autostart: false, () => {
    var stations = cedar_is_late()[..5] + [at_100.saw("Gum", -8.0, [(98.502, 101.964)])]
    stations[1].set_clock_ahead(-1s)
    expect not at_100.run(stations).stdout.contains("Check")

    (exit_code, rest) = check_as_if_deleted(stations, 1)
    expect exit_code == 1 and rest.starts_with("From 5 chords and 0 misses: only a minimum size.")
    expect rest.contains("Check Cedar's clock: its chord is 1.000 s later than the others suggest.")
  })
}

// --- A miss that's set aside is still confirmed ---

// Cedar's miss is the one that's set aside.
fn with_miss_set_aside(chords: [Chord], track: F64, misses: [F64] = []) -> Conclusion {
  var observations = chords.map(line => saw_chord(line))
  observations.push(Observation { ..saw_miss(track, "Cedar"), is_set_aside: true })
  conclude(observations + misses.map(other => saw_miss(other)), motion)
}

// The asteroid reaches from -22 to 18.
test "a miss that's set aside rules out an outline that crosses it, and leaves any other alone" {
  chords = round.chords([0.0, -10.0, 10.0].first_items(each(2, 3)))
  for track in [-10.0, -5.0] {
    expect with_miss_set_aside(chords, track) == :minimum(chords[0], :miss_among_chords("Cedar"))
  }

  for track in [-21.9, 17.9] {
    expect with_miss_set_aside(chords, track) == :minimum(chords[0], :crossed_miss("Cedar"))
  }

  for track in [-22.3, 18.3] {
    expect with_miss_set_aside(chords, track) == conclude_from(chords)
  }
}

test "a miss that's set aside doesn't keep chords from being bunched" {
  expect with_miss_set_aside(thin_chords(10.0), 8.0, [-12.0]) is :minimum(_, :bunched)
}

test "a miss that's set aside isn't blamed if there's no outline without it" {
  expect with_miss_set_aside(round.chords([0.0]), 0.0) is :minimum(_, :too_few_tracks)
  chords = round.chords([-10.0, 0.0, 10.0])
  expect with_miss_set_aside(chords, 5.0, [6.0]) == conclude_from(chords, [6.0])
}

test "an outline may rest against a miss on the same track as one that's set aside" {
  chords = round.chords([-10.0, 10.0])
  expect with_miss_set_aside(chords, 17.0, [17.0]) == conclude_from(chords, [17.0])
}

test "the digits are rounded clear of a miss that's set aside" {
  chords = Asteroid { long: 39.97, short: 39.97 }.chords([-10.0, 10.0], 1.0)
  :circle(plain, _) = conclude_from(chords) else panic("no circle")
  room = Room { ceiling: plain.estimate.fit.outline.top }
  expect not plain.figure.fits_in(room, motion)

  :circle(cleared, _) = with_miss_set_aside(chords, room.ceiling) else panic("it was refused")
  expect cleared.estimate == plain.estimate and cleared.figure.fits_in(room, motion)
}

test "a miss that's set aside, and clear of the outline, isn't counted or drawn" with scenarios {
  scenarios.run(main.main, autostart: false, () => {
    (exit_code, rest) = check_as_if_deleted(five_chords_and_a_miss(), 5)
    expect exit_code == 0 and rest.starts_with("From 5 chords and 0 misses: an ellipse.")
  })
}

test "a miss that's set aside is named, counted and drawn if it rules out the outline"
    with scenarios {
  scenarios.run(main.main, autostart: false, () => {
    (track, reason) =
      each((5.0, "Cedar's miss lies among the chords"), (15.0, "the best fit crosses Cedar's miss"))
    stations = [watched("Ash", -14.0), watched("Birch", 0.0), watched("Dogwood", 11.0)]
    ran = at_zero.run(
      stations + [watched("Fir", -25.0).set_aside(), at_zero.saw("Cedar", track, []).set_aside()]
    )
    expected = """
      From 3 chords and 1 miss: only a minimum size.
      There's no acceptable outline, because {reason}.
      Minimum size  41.902 ± 0.072 km
      """
    expect ran.exit_code == 1 and ran.stdout.split_text("\n\n").get(1) == expected
    expect ran.stdout.count("  miss (set aside)\n") == 2
    expect ran.stdout.contains("Cedar (miss)") and not ran.stdout.contains("Fir (miss)")
  })
}
