// Each reason why a record isn't used, and which one wins if there are several.
import server/scenarios { CommandResult }
import ./helpers/cameras { Camera, flutter, frozen_in, in_tenths, losing, without }
import ./helpers/judging { sight }
import ./helpers/nights { Station, loose_100 }
import ./main
import ./record { Record }

expect sight(Camera {}, []) is :miss
expect sight(Camera { noise: 0.0 }, []) is :miss
expect sight(Camera { frame_time: 0.5, start: -30.0 }, []) is :doubt(:too_slow)
expect sight(Camera { noise: 40.0 }, []) is :doubt(:too_noisy)
expect sight(Camera { start: -3.5, end: 3.5 }, []) is :doubt(:unmeasured)
expect sight(Camera { depth: 0.3 }, [(-1.0, 1.0)]) is :doubt(:dip(_))
expect sight(Camera {}, [(0.95, 1.05)]) == :doubt(:dip(1s))
expect sight(Camera {}, [(4.95, 6.0)]) == :doubt(:unpredicted(5s))
expect sight(Camera {}, [(-2.5, -1.5), (1.0, 2.0)]) is :doubt(:twice)
expect sight(Camera { end: 1.0 }, [(0.0, 2.0)]) is :doubt(:cut_short)
expect sight(Camera { start: 1.0 }, [(0.0, 2.0)]) is :doubt(:cut_short)
expect sight(Camera { depth: 1.0 }, [(-9.0, 9.0)]) is :doubt(_)

// --- The reasons in the report ---

// Puts an observer on every tenth km, from 30 km north down.
fn in_a_row(records: [Record]) -> List<Station> {
  names = ["Ash", "Birch", "Cedar", "Dogwood", "Elm", "Fir"]
  List.filled_by(records.size, i => {
    Station { name: names[i], north_km: 30.0 - 10.0 * F64(i), record: records[i] }
  })
}

fn two_frames_a_second(light: fn(Int) -> F64) -> Record {
  losing(in_tenths(800, 1200, light), i => i % 5 != 0)
}

test "a record that can't confirm a miss is listed with its reason" with scenarios {
  scenarios.run(main.main, autostart: false, () => {
    stations = in_a_row([
      two_frames_a_second(_ => 1000.0),
      in_tenths(920, 1080, at => [1000.0, 400.0, 1000.0, 1600.0][at % 4]),
      in_tenths(955, 1044, at => 1000.0 + flutter(at)),
      in_tenths(955, 1045, at => 1000.0 + flutter(at)),
      in_tenths(920, 1250, at => if 1180 <= at < 1200 { 100.0 } else { 1000.0 + flutter(at) }),
      in_tenths(920, 1010, at => if at >= 990 { 100.0 } else { 1000.0 + flutter(at) }),
    ])
    expected = """
      Observer  Track (km)  Saw
      Ash            30.00  not used: too slow to rule out a brief blink
      Birch          20.00  not used: too noisy to rule out a brief blink
      Cedar          10.00  not used: too little steady starlight outside the predicted event
      Dogwood         0.00  miss
      Elm           -10.00  not used: a blink at 118.000, outside the predicted event
      Fir           -20.00  not used: the star isn't seen both before and after the blink

      From 0 chords and 1 miss: no size.
      """
    expect loose_100.run(stations) == CommandResult { exit_code: 1, stdout: "{expected}\n" }
  })
}

fn frozen_at_97(at: Int) -> F64 {
  if 970 <= at <= 985 { 1000.0 } else { 1000.0 + flutter(at) }
}

test "a far blink, a rise or a gap is reported ahead of a frozen run" with scenarios {
  scenarios.run(main.main, autostart: false, () => {
    var stations = in_a_row([
      in_tenths(920, 1250, at => if 1180 <= at < 1200 { 100.0 } else { frozen_at_97(at) }),
      in_tenths(920, 1080, at => frozen_at_97(at) + (if 990 <= at <= 1010 { 600.0 } else { 0.0 })),
      without(frozen_in([(970, 985)], 920, 1080), 101.95, 102.05),
      frozen_in([(955, 964), (1000, 1020)], 920, 1080),
      frozen_in([(955, 964), (1000, 1020)], 920, 1080),
    ])
    stations[3].uncertainty_s = 0.1
    expected = """
      Observer  Track (km)  Saw
      Ash            30.00  not used: a blink at 118.000, outside the predicted event
      Birch          20.00  not used: the star brightens at 99.000, which could hide a blink
      Cedar          10.00  not used: a gap from 101.900 to 102.100
      Dogwood         0.00  not used: the camera froze from 95.500 to 96.400
      Elm           -10.00  not used: the camera froze from 100.000 to 102.000

      From 0 chords and 0 misses: no size.
      """
    expect loose_100.run(stations) == CommandResult { exit_code: 1, stdout: "{expected}\n" }
  })
}

fn under_clearing_sky(at: Int, is_hidden: Bool) -> F64 {
  sky = F64(2 * at - 1000)
  if is_hidden { (sky / 10.0).round() } else { sky }
}

test "a blink or a dip that gives no chord is listed with its reason" with scenarios {
  scenarios.run(main.main, autostart: false, () => {
    stations = in_a_row([
      in_tenths(920, 1080, at => {
        under_clearing_sky(at, 971 <= at < 993 or 1007 <= at < 1029) + flutter(at)
      }),
      two_frames_a_second(at => if 990 <= at < 1020 { 700.0 } else { 1000.0 }),
      in_tenths(900, 1100, at => under_clearing_sky(at, 1050 <= at < 1065)),
    ])
    expected = """
      Observer  Track (km)  Saw
      Ash            30.00  not used: the sky changes too much to time the blink
      Birch          20.00  not used: a dip at 99.000, too brief or shallow to time
      Cedar          10.00  not used: a blink at 105.000, outside the predicted event

      From 0 chords and 0 misses: no size.
      """
    expect loose_100.run(stations) == CommandResult { exit_code: 1, stdout: "{expected}\n" }
  })
}
