import random
import ./helpers/asteroids { Asteroid, saw_chord, saw_miss }

const flat = Outline { top: 6.0, bottom: -6.0, center_x: 0.0, half_width: 28.0, lean: 0.0 }

fn chord_of(outline: Outline, track: F64) -> Chord {
  Chord {
    track,
    front: chord.End { x: outline.x_at(track, :front), sigma: 0.1 },
    back: chord.End { x: outline.x_at(track, :back), sigma: 0.1 },
  }
}

fn picture(observations: [Observation], outline: Outline?) -> Drawing {
  draw(observations, outline) else panic("the test gives a chord")
}

test "the outline, its chords and the misses near it are drawn" {
  drawn = picture([saw_chord(chord_of(flat, 2.0)), saw_miss(-11.0), saw_miss(90.0)], flat)
  expect drawn.km_per_column == 1.0 and drawn.misses_left_out == 1
  expected = """
                  .......'''''''''''''''''''''''.......
           ...''''                                     ''''...
        .'R===================================================D'.      Ash
        :                                                       :
         ''...                                             ...''
              ''''.......                       .......''''
                         '''''''''''''''''''''''

    - - - - - - - - - - - - - - - - - - - - - - - - - - - - - - - - -  Birch (miss)
    """
  expect drawn.text == expected
}

test "chords are drawn without an outline, and observers who share a row are named together" {
  line = Asteroid {}.chords([0.0])[0]
  observations = ["Ash", "Elm\n", "Fir", "Gum", "Yew"].map(name => saw_chord(line, name))
  expect picture(observations, none).text
    == "    R{"=".repeat(55)}D      Ash, Elm\u{fffd}, Fir and 2 more"
}

expect draw([saw_miss(0.0)], none) is none

test "a miss that touches the outline is drawn clear of it" (seed: u32) {
  var rng = random.new(seed)
  outline = Outline {
    top: 30.0 * rng.float() + 0.1,
    bottom: -30.0 * rng.float() - 0.1,
    center_x: 100.0 * rng.normal(),
    half_width: 30.0 * rng.float() + 0.1,
    lean: 20.0 * rng.normal(),
  }

  observations = [
    saw_miss(outline.top),
    saw_chord(chord_of(outline, 0.0)),
    saw_miss(outline.bottom),
  ]
  lines = picture(observations, outline).text.lines()
  for line in [lines[0], lines[lines.size - 1]] {
    expect line.trim_chars(ascii_set("- ")) == "Birch (miss)"
  }
}
