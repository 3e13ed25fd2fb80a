// Turns what the observers saw into lines across the shadow.
//
// Places are in km, in axes that move with the shadow. x points the way it's moving, and y to the
// left of that. So each observer crosses it along a track of constant y, from its front to its
// back.
import ./blink { Blink }
import ./doubt { Doubt }
import ./edge { Edge }
import ./event { Event, Observer }
import ./record { Record }
import ./sighting { Sighting }

// `sigma` is the uncertainty of x that comes from the timing.
pub data End { x: F64, sigma: F64 }

// `clock_sigma` is the uncertainty of x that comes from the clock, and that both ends share.
pub data Chord { track: F64, front: End, back: End, clock_sigma: F64 = 0.0 }

pub type Finding = chord(Chord, Blink) | miss | doubt(Doubt)

pub data Observation { name: Text, track: F64, finding: Finding, is_set_aside: Bool = false }

pub fn Chord.length(self) -> F64 { @front.x - @back.x }

pub fn Chord.length_sigma(self) -> F64 { @front.sigma.hypot(@back.sigma) }

pub fn Chord.can_slide(self) -> Bool { @clock_sigma > 0.0 }

// Says that `moved` is this chord, on its own track and with its own length, and in its own place
// if its clock is certain. Rounding is only bounded within ten million km of the origin.
pub spec fn Chord.may_slide_to(self, moved: Chord) -> Bool {
  is_near = @front.x.abs() <= 1e7 and @back.x.abs() <= 1e7 and moved.front.x.abs() <= 1e7
  identical(moved.track, @track)
    and (not is_near or (moved.length() - @length()).abs() <= 1e-6)
    and (@clock_sigma != 0.0 or identical(moved, self))
}

pub fn Chord.slid(self, distance: F64) -> Chord {
  claim @may_slide_to(result)

  if not @can_slide() { return self }
  Chord {
    ..self,
    front: End { ..@front, x: @front.x + distance },
    back: End { ..@back, x: @back.x + distance },
  }
}

// Says that the place (x, track) in the shadow was over the observer at the edge's time. Rounding
// is only bounded if the shadow had moved no more than ten million km by then.
pub spec fn was_over(given: Event, observer: Observer, x: F64, track: F64, edge: Edge) -> Bool {
  moved = given.velocity.speed() * edge.time.float_seconds()
  not (moved.abs() <= 1e7) or given.velocity.leads_to(observer, x + moved, track)
}

fn place(given: Event, observer: Observer, edge: Edge) -> End {
  claim was_over(given, observer, result.x, given.track(observer), edge)

  speed = given.velocity.speed()
  along = given.velocity.along(observer.east_km, observer.north_km)
  moved = speed * edge.time.float_seconds()
  x = along - moved
  prove along.abs() <= 2.1e6
  prove if moved.abs() <= 1e7 {
    given.velocity.leads_to(observer, x + moved, given.track(observer))
  } by {
    event.axes_lead_back(given.velocity, observer, x + moved)
  }

  End { x, sigma: speed * edge.sigma }
}

fn Finding.of(given: Event, observer: Observer, seen: Sighting) -> Finding {
  match seen {
    :blink(blink) => {
      front = place(given, observer, blink.disappearance)
      back = place(given, observer, blink.reappearance)
      clock_sigma = given.velocity.speed() * observer.clock_uncertainty_s
      :chord(Chord { track: given.track(observer), front, back, clock_sigma }, blink)
    }
    :miss => :miss
    :doubt(doubt) => :doubt(doubt)
  }
}

pub fn observe(given: Event, observer: Observer, record: Record) -> Observation {
  // A miss is one both with and without the clock's uncertainty.
  claim (result.finding is :miss)
    == (sighting.judge(record, given.forecast(observer), observer.exposure()) is :miss
      and sighting.judge(record, given.widened_forecast(observer), observer.exposure()) is :miss)
  claim result.name == observer.name and identical(result.track, given.track(observer))
  claim result.is_set_aside == observer.set_aside

  // A miss has no gap in the widened event.
  claim if result.finding is :miss {
    record.frame_time(given.widened_forecast(observer)) is some(pace)
      and record.is_unbroken(given.widened_forecast(observer), pace)
  }

  // A miss lost no frame during the widened event, if its exposure is given. The middle of a lost
  // one would be a whole exposure from every other.
  claim if result.finding is :miss and observer.exposure() is some(exposure) {
    record.is_unbroken(given.widened_forecast(observer), exposure)
      and record.watched_all(given.widened_forecast(observer), exposure)
  }

  // Its times are the ones that were found in the record.
  claim if result.finding is :chord(_, blink) {
    sighting.seen_by(given, observer, record) is :blink(found) and identical(blink, found)
  }

  // A chord is on its observer's track, and its ends passed over them as the star went and came.
  claim if result.finding is :chord(line, blink) {
    identical(line.track, given.track(observer))
      and was_over(given, observer, line.front.x, line.track, blink.disappearance)
      and was_over(given, observer, line.back.x, line.track, blink.reappearance)
  }

  // Only an observer who gives an uncertainty has a chord that can slide.
  claim if result.finding is :chord(line, _) and observer.clock_uncertainty_s == 0.0 {
    line.clock_sigma == 0.0
  }

  // The finding is just the sighting, put in the shadow's axes.
  claim identical(
    result.finding,
    Finding.of(given, observer, sighting.seen_by(given, observer, record)),
  )

  Observation {
    name: observer.name,
    track: given.track(observer),
    finding: Finding.of(given, observer, sighting.seen_by(given, observer, record)),
    is_set_aside: observer.set_aside,
  }
}

// Setting an observer aside, or any of the others, doesn't change their track or what they saw.
pub proof fn finding_ignores_set_aside(
  given: Event,
  observers: List<Observer>,
  observer: Observer,
  set_aside: Bool,
  record: Record,
) {
  spec night = Event { ..given, observers }
  spec changed = Observer { ..observer, set_aside }
  claim if observe(given, observer, record) returns plain
      and observe(night, changed, record) returns seen {
    identical(seen.track, plain.track) and identical(seen.finding, plain.finding)
  }
}

pub fn not_set_aside(observations: [Observation]) -> List<Observation> {
  claim every seen in result { not seen.is_set_aside }
  claim result.size == observations.count(seen => not seen.is_set_aside)

  observations.filter(seen => not seen.is_set_aside)
}

pub fn chords_in(observations: [Observation]) -> List<Chord> {
  claim result.size == observations.count(seen => seen.finding is :chord(_, _))
  claim every line in result {
    any seen in observations { seen.finding is :chord(own, _) and identical(own, line) }
  }

  var chords = List<Chord>()
  for seen in observations {
    if seen.finding is :chord(line, _) { chords.push(line) }
  }

  chords
}
