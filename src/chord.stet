// Turns what the observers saw into lines across the shadow.
//
// Places are in km, in axes that move with the shadow. x points the way it's moving, and y to the
// left of that. So each observer crosses it along a track of constant y, from its front to its
// back.
import ./edge { Edge }
import ./event { Event, Observer }
import ./record { Record }
import ./sighting { Blink, Doubt }

// `sigma` is the standard deviation of x that comes from the timing.
pub data End { x: F64, sigma: F64 }

pub data Chord { track: F64, front: End, back: End }

pub type Finding = chord(Chord, Blink) | miss | doubt(Doubt)

pub data Observation { name: Text, track: F64, finding: Finding }

pub fn Chord.length(self) -> F64 { @front.x - @back.x }

pub fn Chord.length_sigma(self) -> F64 { @front.sigma.hypot(@back.sigma) }

fn place(given: Event, observer: Observer, edge: Edge) -> End {
  speed = given.velocity.speed()
  along = given.velocity.along(observer.east_km, observer.north_km)
  End { x: along - speed * edge.time.float_seconds(), sigma: speed * edge.sigma }
}

pub fn observe(given: Event, observer: Observer, record: Record) -> Observation {
  claim (result.finding is :miss) == (sighting.judge(record, given.forecast(observer)) is :miss)

  track = given.track(observer)
  finding: Finding = match sighting.judge(record, given.forecast(observer)) {
    :blink(blink) => {
      front = place(given, observer, blink.disappearance)
      back = place(given, observer, blink.reappearance)
      :chord(Chord { track, front, back }, blink)
    }
    :miss => :miss
    :doubt(doubt) => :doubt(doubt)
  }

  Observation { name: observer.name, track, finding }
}

pub fn chords_in(observations: [Observation]) -> List<Chord> {
  claim result.size == observations.count(seen => seen.finding is :chord(_, _))

  var chords = List<Chord>()
  for seen in observations {
    if seen.finding is :chord(line, _) { chords.push(line) }
  }

  chords
}
