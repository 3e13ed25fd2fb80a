// The words and numbers that the command prints.
import printf
import unicode
import ./advice
import ./chord { Finding, Observation }
import ./conclusion { Accepted, Conclusion, Obstacle }
import ./doubt { Doubt }
import ./drawing { Drawing }
import ./edge { Edge }
import ./epoch { Epoch }
import ./event { Event, Velocity }
import ./figure { Figure, within_turn }
import ./fit { Fit }
import ./outline { Outline }
import ./printed { Printed, fixed, places_for }

fn plus_or_minus(value: F64, sigma: F64) -> Text { Printed(value, sigma).text() }

// Times are written to the millisecond, so their uncertainty is rounded up to one.
fn describe_edge(edge: Edge, epoch: Epoch) -> Text {
  "{epoch.write(edge.time)} ± {((edge.sigma * 1000.0).ceil() / 1000.0).to_fixed(3)}"
}

fn describe_doubt(doubt: Doubt, epoch: Epoch) -> Text {
  match doubt {
    :gap(gap) => "a gap from {epoch.write(gap.start)} to {epoch.write(gap.end)}"
    :repeated => "more rows than exposures"
    :unmeasured => "too little steady starlight outside the predicted event"
    :too_slow => "too slow to rule out a brief blink"
    :too_noisy => "too noisy to rule out a brief blink"
    :dip(time) => "a dip at {epoch.write(time)}, too brief or shallow to time"
    :rise(time) => "the star brightens at {epoch.write(time)}, which could hide a blink"
    :unpredicted(time) => "a blink at {epoch.write(time)}, outside the predicted event"
    :twice => "the star vanishes more than once"
    :cut_short => "the star isn't seen both before and after the blink"
    :frozen(run) => "the camera froze from {epoch.write(run.first)} to {epoch.write(run.last)}"
    :hazy => "the sky changes too much to time the blink"
  }
}

fn describe_finding(finding: Finding, epoch: Epoch) -> Text {
  match finding {
    :chord(line, blink) => {
      from = describe_edge(blink.disappearance, epoch)
      to = describe_edge(blink.reappearance, epoch)
      "{from} to {to}, a chord of {plus_or_minus(line.length(), line.length_sigma())} km"
    }
    :miss => "miss"
    :doubt(doubt) => "not used: {describe_doubt(doubt, epoch)}"
  }
}

// Observers are listed from the left of the shadow's path to its right.
fn in_table_order(observations: [Observation]) -> List<Observation> {
  observations.sorted_by(seen => -seen.track)
}

fn observer_table(given: Event, observations: [Observation]) -> Text {
  places = places_for(given.velocity.speed() * given.prediction.duration_s, 4)
  var rows: List<List<Text>> = [["Observer", "Track (km)", "Saw"]]
  for seen in in_table_order(observations) {
    var saw = describe_finding(seen.finding, given.epoch)
    if seen.is_set_aside { saw.add(" (set aside)") }
    rows.push([seen.name, fixed(seen.track, places), saw])
  }

  unicode.format_table(rows, [:left, :right])
}

fn size_table(given: Event, accepted: Accepted) -> Text {
  estimate = accepted.estimate
  Figure { form, east, north } = accepted.figure
  var rows = List<List<Text>>()
  match form {
    :circle(diameter) => rows.push(["Diameter", "{diameter.text()} km, if the asteroid is round"])
    :ellipse(long, short, bearing) => {
      mean = estimate.measure(outline => 2.0 * outline.mean_radius())
      rows.push(["Long axis", "{long.text()} km"])
      rows.push(["Short axis", "{short.text()} km"])
      rows.push(["Mean diameter", "{plus_or_minus(mean.value, mean.sigma)} km"])
      rows.push(["Position angle", "{bearing.text()} degrees east of north"])
    }
  }

  center = "{east.text()} km east and {north.text()} km north"
  rows.push(["Center", "{center}, at {given.epoch.write(0s)}"])

  roughness = estimate.fit.roughness
  rows.push([
    "Roughness",
    if roughness > 0.0 {
      "{roughness.to_fixed(places_for(roughness, 2))} km"
    } else {
      "none beyond the timing's uncertainty"
    },
  ])
  unicode.format_table(rows, [])
}

fn limiting_misses(outline: Outline, observations: [Observation]) -> Text {
  var text = ""
  for seen in observations {
    if seen.finding is :miss and (seen.track == outline.top or seen.track == outline.bottom) {
      name = printf.replace_control_chars(seen.name)
      text.add("The outline rests against {name}'s miss, which the chords alone would cross.\n")
    }
  }

  text
}

// Puts a distance along a track as a time. What's farther ahead in the shadow passes earlier.
fn earlier_or_later(ahead: F64, velocity: Velocity) -> Text {
  seconds = (ahead.abs() / velocity.speed()).to_fixed(3)
  if ahead > 0.0 and seconds != "0.000" { "{seconds} s earlier" } else { "{seconds} s later" }
}

fn describe_slides(fitted: Fit, observations: [Observation], velocity: Velocity) -> Text {
  var text = ""
  for seen in in_table_order(observations) {
    if seen.finding is :chord(line, _) and line.can_slide() {
      name = printf.replace_control_chars(seen.name)
      text.add("{name}'s chord fits best {earlier_or_later(fitted.slide_of(line), velocity)}.\n")
    }
  }

  text
}

fn clock_advice(observations: [Observation], velocity: Velocity) -> Text {
  suspect = advice.suspect(observations) else return ""
  name = printf.replace_control_chars(suspect.name)
  offset = earlier_or_later(suspect.ahead, velocity)
  "Check {name}'s clock: its chord is {offset} than the others suggest.\n"
}

fn explain(obstacle: Obstacle) -> Text {
  match obstacle {
    :too_few_tracks => "too few chords lie on separate tracks"
    :miss_among_chords(name) => "{printf.replace_control_chars(name)}'s miss lies among the chords"
    :crossed_miss(name) => "the best fit crosses {printf.replace_control_chars(name)}'s miss"
    :bunched => "the chords' tracks are too close together"
    :too_rough => "the chords' ends are too far from the best one that crosses no miss"
    :undetermined => "the chords leave its size too uncertain"
  }
}

fn describe_conclusion(given: Event, observations: [Observation], result: Conclusion) -> Text {
  chords = observations.count(seen => seen.finding is :chord(_, _)).with_noun("chord", "chords")
  misses = observations.count(seen => seen.finding is :miss).with_noun("miss", "misses")
  evidence = "From {chords} and {misses}"
  summary = match result {
    :no_chord => "{evidence}: no size.\n"
    :minimum(line, obstacle) => "{evidence}: only a minimum size.\n"
      + "There's no acceptable outline, because {explain(obstacle)}.\n"
      + "Minimum size  {plus_or_minus(line.length(), line.length_sigma())} km\n"
    :circle(accepted, obstacle) => "{evidence}: a circle.\n"
      + "There's no ellipse, because {explain(obstacle)}.\n"
      + size_table(given, accepted)
    :ellipse(accepted) => "{evidence}: an ellipse.\n" + size_table(given, accepted)
  }

  if result.fitted() is some(fitted) {
    summary
      + limiting_misses(fitted.outline, observations)
      + describe_slides(fitted, observations, given.velocity)
  } else {
    summary
  }
}

fn caption(given: Event, picture: Drawing) -> Text {
  north = within_turn((90.0 - given.velocity.heading()).round(), 360.0)
  scale = picture.km_per_column.to_fixed(places_for(picture.km_per_column, 2))
  var text = """
    The shadow moves to the right. The star disappears at D, and returns at R.
    North is {north.to_fixed(0)} degrees clockwise from up. A column is {scale} km, and a row twice that.
    """
  if picture.misses_left_out > 0 {
    text.add("\nToo far off to draw: {picture.misses_left_out.with_noun("miss", "misses")}.")
  }

  text
}

pub fn write(given: Event, observations: [Observation], result: Conclusion) -> Text {
  var text = observer_table(given, observations)
  evidence = result.evidence(observations)
  text.add("\n{describe_conclusion(given, evidence, result)}")
  text.add(clock_advice(evidence, given.velocity))
  placed = evidence.map(seen => result.place(seen))
  if drawing.draw(placed, result.outline()) is some(picture) {
    text.add("\n{picture.text}\n\n{caption(given, picture)}\n")
  }

  text
}
