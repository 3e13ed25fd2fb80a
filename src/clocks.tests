// What an observer's `clock_correction_s` and `clock_uncertainty_s` change.
import server/scenarios
import ./helpers/cameras { Camera, losing, rippled, without }
import ./helpers/judging { finding_in }
import ./helpers/nights {
  Report, Station, at_100, cedar_is_late, five_chords_and_a_miss, numbers_after,
}
import ./main

test "a corrected clock gives the report of a right one" with scenarios {
  scenarios.run(main.main, autostart: false, () => {
    var stations = five_chords_and_a_miss()
    right = at_100.run(stations)
    expect right.stdout.contains("From 5 chords and 1 miss: an ellipse.")

    (at, error) = each((2, 1s), (5, -24h), (0, 0s))
    stations[at].set_clock_ahead(error)
    stations[at].correction_s = -error.float_seconds()
    expect at_100.run(stations) == right
  })
}

test "a clock's uncertainty below 0 exits with 2" with scenarios {
  scenarios.run(main.main, autostart: false, () => {
    ran = at_100.run([Station { ..at_100.saw("Ash", 0.0, []), uncertainty_s: -0.1 }])
    expect ran.exit_code == 2 and ran.stdout == "" and ran.stderr.contains("clock_uncertainty_s")
  })
}

// --- The widened event ---

test "the widened event decides what's a gap, and what's a chord" with scenarios {
  scenarios.run(main.main, autostart: false, () => {
    camera = Camera { ..at_100.camera, start: 92.0, end: 108.0 }
    ash = Station {
      name: "Ash",
      north_km: 30.0,
      record: rippled(camera.film([])),
      uncertainty_s: 0.5,
    }

    stations = [
      ash,
      Station { ..ash, name: "Birch", north_km: 20.0, record: without(ash.record, 104.25, 104.35) },
      Station { ..ash, name: "Cedar", north_km: 10.0, record: without(ash.record, 104.65, 104.75) },
      Station { ..ash, name: "Dogwood", north_km: 0.0, record: without(ash.record, 104.05, 109.0) },
      Station {
        name: "Elm",
        north_km: -4.0,
        record: rippled(camera.film([(103.63, 105.58)])),
        uncertainty_s: 1.0,
      },
    ]
    expected = """
      Observer  Track (km)  Saw
      Ash            30.00  miss
      Birch          20.00  not used: a gap from 104.200 to 104.400
      Cedar          10.00  miss
      Dogwood         0.00  not used: a gap from 104.000 to 104.500
      Elm            -4.00  103.630 ± 0.001 to 105.581 ± 0.001, a chord of 19.5111 ± 0.0095 km
      """
    expect at_100.run(stations).stdout.cut_text("\n\n").0 == expected
  })
}

test "a gap spoils a miss within three clock uncertainties of the predicted event" {
  (lost, is_miss) = each((15.3, true), (15.5, false), (24.5, false), (24.7, true))
  record = without(Camera { end: 30.0 }.film([]), lost - 0.05, lost + 0.05)
  expect (finding_in(record, clock_uncertainty_s: 0.5) is :miss) == is_miss
}

test "a record that lies wholly inside its widened event still gives its chord" {
  record = Camera { start: 13.0, end: 27.0 }.film([(19.0, 21.5)])
  :chord(line, _) =
    finding_in(record, clock_uncertainty_s: each(60.0, 3600.0)) else panic("no chord")
  expect line.length().is_near(20.0, 0.2) and line.length_sigma() < 0.1
}

test "slower frames in the widened event don't hide a gap in the plain one" {
  fast = Camera { start: 0.0, end: 40.0, frame_time: 0.05 }.film([])
  record = losing(fast, i => i == 401 or (i % 2 == 1 and not (340 <= i <= 460)))
  expect finding_in(record, clock_uncertainty_s: each(0.0, 3.0)) is :doubt(:gap(_))
}

test "steadier light in the widened event doesn't make a miss of a noisy record" (seed: u32) {
  var record = Camera { start: -60.0, end: 100.0, noise: 2.0 }.film([], seed)
  for i in 700..900 {
    record.frames[i].brightness += [0.0, -45.0, 0.0, 45.0][i % 4]
  }

  expect finding_in(record, clock_uncertainty_s: each(0.0, 1.0, 3.0)) is :doubt(:too_noisy)
}

// --- Slides, whose weight in the fit is tested in fit.tests and estimate.tests ---

test "an uncertain clock's chord slides in the fit and the drawing, but not in the table"
    with scenarios {
  scenarios.run(main.main, autostart: false, () => {
    Report { observers, summary, picture, .. } =
      at_100.report(cedar_is_late(each(2.0, 60.0, 3600.0)))
    expect observers == at_100.report(cedar_is_late()).observers
    expect picture is not none and picture == at_100.report(five_chords_and_a_miss()).picture
    expect summary.ends_with("\nCedar's chord fits best 1.000 s earlier.")
    for (label, truth) in [("Long axis", 50.0), ("Short axis", 30.0)] {
      axis = numbers_after(label, summary) else panic("there's no ellipse")
      expect axis[0].is_near(truth, 0.2) and axis[1] < 0.2
    }
  })
}

test "with no outline, nothing slides" with scenarios {
  scenarios.run(main.main, autostart: false, () => {
    among = at_100.saw("Gum", 5.0, [])
    Report { summary, picture, .. } = at_100.report(cedar_is_late(2.0) + [among])
    certain = at_100.report(cedar_is_late() + [among])
    expect summary.lines() == certain.summary.lines()[..3]
    expect picture is not none and picture == certain.picture
    expect at_100.report(cedar_is_late(each(0.0, 0.001))) == at_100.report(cedar_is_late())
  })
}

test "each chord that may slide gets a line, in the table's order" with scenarios {
  scenarios.run(main.main, autostart: false, () => {
    var stations = cedar_is_late(2.0)
    stations[0].uncertainty_s = 1e-300
    stations[1].uncertainty_s = 0.0
    stations[4].set_clock_ahead(-250ms)
    stations[4].uncertainty_s = 0.3
    stations[5].uncertainty_s = 0.1

    // The ripple moves an edge by up to a millisecond.
    expect at_100.report(stations.reversed()).summary.lines()[7..].join("\n") == """
      Ash's chord fits best 0.000 s later.
      Cedar's chord fits best 1.000 s earlier.
      Elm's chord fits best 0.249 s later.
      """
  })
}
