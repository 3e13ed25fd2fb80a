// The words and numbers that the command prints.
import unicode
import ./chord { Finding, Observation }
import ./edge { Edge }
import ./epoch { Epoch }
import ./event { Event }
import ./sighting { Doubt }

// Returns the number of decimal places that shows `scale` to this many digits.
fn places_for(scale: F64, digits: Int) -> Int {
  (F64(digits - 1) - scale.log10().floor()).to_int_clamped(0, 9)
}

// The uncertainty has two digits, and the value has as many places.
fn plus_or_minus(value: F64, sigma: F64) -> Text {
  places = places_for(sigma, 2)
  "{value.to_fixed(places)} ± {sigma.to_fixed(places)}"
}

// Times are written to the millisecond, so their uncertainty is rounded up to one.
fn describe_edge(edge: Edge, epoch: Epoch) -> Text {
  "{epoch.write(edge.time)} ± {((edge.sigma * 1000.0).ceil() / 1000.0).to_fixed(3)}"
}

fn describe_doubt(doubt: Doubt, epoch: Epoch) -> Text {
  match doubt {
    :gap(gap) => "a gap from {epoch.write(gap.start)} to {epoch.write(gap.end)}"
    :unmeasured => "too little steady starlight outside the predicted event"
    :too_slow => "too slow to rule out a brief blink"
    :too_noisy => "too noisy to rule out a brief blink"
    :dip(time) => "a dip at {epoch.write(time)}, too brief or shallow to time"
    :unpredicted(time) => "a blink at {epoch.write(time)}, outside the predicted event"
    :twice => "the star vanishes more than once"
    :cut_short => "the star isn't seen both before and after the blink"
  }
}

fn describe_finding(finding: Finding, epoch: Epoch) -> Text {
  match finding {
    :chord(line, blink) => {
      from = describe_edge(blink.disappearance, epoch)
      to = describe_edge(blink.reappearance, epoch)
      "{from} to {to}, a chord of {plus_or_minus(line.length(), line.length_sigma())} km"
    }
    :miss => "miss"
    :doubt(doubt) => "not used: {describe_doubt(doubt, epoch)}"
  }
}

// Lists the observers from the left of the shadow's path to its right.
pub fn observer_table(given: Event, observations: [Observation]) -> Text {
  places = places_for(given.velocity.speed() * given.prediction.duration_s, 4)
  var rows: List<List<Text>> = [["Observer", "Track (km)", "Saw"]]
  for seen in observations.sorted_by(each_one => -each_one.track) {
    rows.push([seen.name, seen.track.to_fixed(places), describe_finding(seen.finding, given.epoch)])
  }

  unicode.format_table(rows, [:left, :right])
}
