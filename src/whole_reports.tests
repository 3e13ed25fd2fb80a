// Reports that are compared in full, from the table to the drawing's caption.
import server/scenarios { CommandResult }
import ./helpers/cameras { in_tenths }
import ./helpers/nights { Night, Station, at_100, blinked, loose_100 }
import ./main

// The noise of each observer's camera. Each digit, less 2, is added to one frame.
table grain_of(name: Str) -> Text {
  "Ash"     => "3302442000111343400434244300400022014440112040030320314244110032133013"
    + "244004131131431324111324044220231041002110404211123433110412312113001"
  "Birch"   => "4011142330444204403242131103030233414410413301201013041431210234243302"
    + "103442140414031243421244221043223101321021234412433314412211440234421"
  "Cedar"   => "2412400404210314423003120031324013110240034140043232230314132122113214"
    + "01321134112131034430342333221240021020234412034401004320023124111331111"
  "Dogwood" => "1420242344124213334121430331101310444022014102333123331121012224043213"
    + "433002204113202424113110341012401123234300312402101301144011141040322"
  else      => "4001111031044132400032422100201143234441310211200104322004234003240134"
    + "023323021020233300110303303101244341203032032440042042403013323141101"
}

// Keeps each record from 93 to 107 s, and adds its noise to all but the partly dark frames.
fn grainy(take stations: List<Station>) -> List<Station> {
  for edit station in stations {
    station.record.frames.retain(frame => 93s <= frame.time <= 107s)
    digits = grain_of(station.name)
    var at = 0
    for edit frame in station.record.frames {
      if 100.0 < frame.brightness < 1000.0 { continue }
      frame.brightness += F64(digits[at] - '0') - 2.0
      at += 1
    }
  }

  stations
}

fn three_chords_and_a_miss(track: F64) -> List<Station> {
  grainy([
    blinked("Ash", 13.0, (975, 242.0), (1008, 894.0)),
    blinked("Birch", 3.0, (976, 278.0), (1017, 337.0)),
    blinked("Dogwood", -10.0, (988, 435.0), (1019, 623.0)),
    Station { name: "Cedar", north_km: track, record: in_tenths(900, 1100, _ => 1000.0) },
  ])
}

test "the whole report of a miss among the chords" with scenarios {
  scenarios.run(main.main, autostart: false, () => {
    stations = three_chords_and_a_miss(-3.0)
    expected = """
      Observer  Track (km)  Saw
      Ash            13.00  97.466 ± 0.001 to 100.762 ± 0.001, a chord of 32.9600 ± 0.0048 km
      Birch           3.00  97.570 ± 0.001 to 101.724 ± 0.001, a chord of 41.5400 ± 0.0048 km
      Cedar          -3.00  miss
      Dogwood       -10.00  98.788 ± 0.001 to 101.892 ± 0.001, a chord of 31.0401 ± 0.0049 km

      From 3 chords and 1 miss: only a minimum size.
      There's no acceptable outline, because Cedar's miss lies among the chords.
      Minimum size  41.5400 ± 0.0048 km

                        R=========================================D      Ash





            R====================================================D       Birch



      - - - - - - - - - - - - - - - - - - - - - - - - - - - - - - - - -  Cedar (miss)



          R======================================D                       Dogwood

      The shadow moves to the right. The star disappears at D, and returns at R.
      North is 0 degrees clockwise from up. A column is 0.79 km, and a row twice that.
      """
    expect at_100.run(stations) == CommandResult { exit_code: 1, stdout: "{expected}\n" }
  })
}

test "the whole report of a miss that holds the outline back" with scenarios {
  scenarios.run(main.main, autostart: false, () => {
    stations = three_chords_and_a_miss(19.0)
    expected = """
      Observer  Track (km)  Saw
      Cedar          19.00  miss
      Ash            13.00  97.466 ± 0.001 to 100.762 ± 0.001, a chord of 32.9600 ± 0.0048 km
      Birch           3.00  97.570 ± 0.001 to 101.724 ± 0.001, a chord of 41.5400 ± 0.0048 km
      Dogwood       -10.00  98.788 ± 0.001 to 101.892 ± 0.001, a chord of 31.0401 ± 0.0049 km

      From 3 chords and 1 miss: an ellipse.
      Long axis       49.6 ± 2.3 km
      Short axis      29.3 ± 1.6 km
      Mean diameter   38.12 ± 0.97 km
      Position angle  63.0 ± 4.8 degrees east of north
      Center          2.92 ± 0.79 km east and 1.76 ± 0.89 km north, at 100.000
      Roughness       0.57 km
      The outline rests against Cedar's miss, which the chords alone would cross.

      - - - - - - - - - - - - - - - - - - - - - - - - - - - - - - - - -  Cedar (miss)
                                        ....'''''''''''....
                                  ..''''                   ''.
                              ..''                            '.
                         R=======================================D       Ash
                       ..'                                       '.
                     .'                                           :
                   .'                                             :
                 .'                                               :
               .'                                                .'
              R=================================================D:       Birch
            .'                                                  :
           .'                                                 .'
           :                                                 .'
          :                                                .'
          :                                              .'
          :                                            .'
          '.                                        .''
           :R====================================D.'                     Dogwood
            '.                               ..''
              '..                       ...''
                 ''....         .....'''
                       '''''''''

      The shadow moves to the right. The star disappears at D, and returns at R.
      North is 0 degrees clockwise from up. A column is 0.82 km, and a row twice that.
      """
    expect at_100.run(stations) == CommandResult { exit_code: 0, stdout: "{expected}\n" }
  })
}

test "the whole report of a fit that crosses a miss that's set aside" with scenarios {
  scenarios.run(main.main, autostart: false, () => {
    var stations = three_chords_and_a_miss(19.0)
    stations[3].is_set_aside = true
    expected = """
      Observer  Track (km)  Saw
      Cedar          19.00  miss (set aside)
      Ash            13.00  97.466 ± 0.001 to 100.762 ± 0.001, a chord of 32.9600 ± 0.0048 km
      Birch           3.00  97.570 ± 0.001 to 101.724 ± 0.001, a chord of 41.5400 ± 0.0048 km
      Dogwood       -10.00  98.788 ± 0.001 to 101.892 ± 0.001, a chord of 31.0401 ± 0.0049 km

      From 3 chords and 1 miss: only a minimum size.
      There's no acceptable outline, because the best fit crosses Cedar's miss.
      Minimum size  41.5400 ± 0.0048 km

      - - - - - - - - - - - - - - - - - - - - - - - - - - - - - - - - -  Cedar (miss)



                        R=========================================D      Ash





            R====================================================D       Birch







          R======================================D                       Dogwood

      The shadow moves to the right. The star disappears at D, and returns at R.
      North is 0 degrees clockwise from up. A column is 0.79 km, and a row twice that.
      """
    expect at_100.run(stations) == CommandResult { exit_code: 1, stdout: "{expected}\n" }
  })
}

test "the whole report of a slide on a slanting path" with scenarios {
  scenarios.run(main.main, autostart: false, () => {
    var stations = grainy([
      blinked("Ash", 16.0, (976, 940.0), (1003, 870.0)),
      blinked("Birch", 10.0, (974, 636.0), (1011, 210.0)),
      blinked("Cedar", 3.0, (986, 278.0), (1027, 337.0)),
      blinked("Dogwood", -4.0, (981, 174.0), (1020, 718.0)),
      blinked("Elm", -12.0, (991, 870.0), (1018, 940.0)),
    ])
    stations[2].uncertainty_s = 2.0

    // The observers are turned with the path, so that each keeps their track.
    slanting = Night { ..at_100, velocity: `{ "east": -6, "north": 8 }` }
    for edit station in stations {
      (station.east_km, station.north_km) =
        (-8.0 * station.north_km / 10.0, -6.0 * station.north_km / 10.0)
    }

    expected = """
      Observer  Track (km)  Saw
      Ash            16.00  97.644 ± 0.001 to 100.265 ± 0.001, a chord of 26.2100 ± 0.0048 km
      Birch          10.00  97.410 ± 0.001 to 101.138 ± 0.001, a chord of 37.2800 ± 0.0048 km
      Cedar           3.00  98.570 ± 0.001 to 102.724 ± 0.001, a chord of 41.5400 ± 0.0048 km
      Dogwood        -4.00  98.059 ± 0.001 to 101.982 ± 0.001, a chord of 39.2300 ± 0.0048 km
      Elm           -12.00  99.136 ± 0.001 to 101.757 ± 0.001, a chord of 26.2100 ± 0.0048 km

      From 5 chords and 0 misses: an ellipse.
      Long axis       49.9994 ± 0.0044 km
      Short axis      29.9999 ± 0.0031 km
      Mean diameter   38.7296 ± 0.0025 km
      Position angle  113.130 ± 0.011 degrees east of north
      Center          -3.3998 ± 0.0021 km east and 1.1998 ± 0.0013 km north, at 100.000
      Roughness       none beyond the timing's uncertainty
      Cedar's chord fits best 1.000 s earlier.

                                        .....''''''''''....
                                   ..'''                   ''.
                               R===============================D         Ash
                           ..''                                 '.
                        ..'                                      :
                      .'                                          :
                    R=============================================D      Birch
                  .'                                              :
                .'                                               .'
              .'                                                 :
             R==================================================D        Cedar
            .'                                                 :
           .'                                                 :
           :                                                .'
          R===============================================D'             Dogwood
          :                                             .'
          :                                           .'
          '.                                       ..'
           :                                    ..'
            'R===============================D.'                         Elm
              '.                        ...''
                ''...            ....'''
                     ''''''''''''

      The shadow moves to the right. The star disappears at D, and returns at R.
      North is 127 degrees clockwise from up. A column is 0.82 km, and a row twice that.
      """
    expect slanting.run(stations) == CommandResult { exit_code: 0, stdout: "{expected}\n" }
  })
}

test "the whole report of an ellipse that's too uncertain" with scenarios {
  scenarios.run(main.main, autostart: false, () => {
    record = in_tenths(920, 1080, at => if 980 <= at < 1020 { 100.0 } else { 1000.0 })
    stations = [
      Station { name: "Ash", north_km: 7.0, record },
      Station { name: "Birch", north_km: 0.0, record },
      Station { name: "Cedar", north_km: -7.0, record },
    ]
    expected = """
      Observer  Track (km)  Saw
      Ash             7.00  97.950 ± 0.001 to 101.950 ± 0.001, a chord of 40.0000 ± 0.0096 km
      Birch           0.00  97.950 ± 0.001 to 101.950 ± 0.001, a chord of 40.0000 ± 0.0096 km
      Cedar          -7.00  97.950 ± 0.001 to 101.950 ± 0.001, a chord of 40.0000 ± 0.0096 km

      From 3 chords and 0 misses: a circle.
      There's no ellipse, because the chords leave its size too uncertain.
      Diameter   41.6 ± 1.7 km, if the asteroid is round
      Center     0.50 ± 0.48 km east and 0.0 ± 1.8 km north, at 100.000
      Roughness  0.79 km

                          ....'''''''''....
                      ..''                 ''..
                   ..'                         '..
                 .'                               '.
               .'                                   '.
              .'                                     '.
             :                                         :
            :                                           :
           R=============================================D       Ash
           :                                             :
          :                                               :
          :                                               :
          :R=============================================D:      Birch
          :                                               :
          '.                                             .'
           :                                             :
           R=============================================D       Cedar
            '.                                         .'
             '.                                       .'
               :                                     :
                '.                                 .'
                  '..                           ..'
                     '..                     ..'
                        ''....         ....''
                              '''''''''

      The shadow moves to the right. The star disappears at D, and returns at R.
      North is 0 degrees clockwise from up. A column is 0.87 km, and a row twice that.
      """
    expect loose_100.run(stations) == CommandResult { exit_code: 0, stdout: "{expected}\n" }
  })
}
