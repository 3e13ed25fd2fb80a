# Notes

## Open questions about the spec
None.

## Rules that must always hold
1. If my corrected record has a gap during my predicted event, as my clock's uncertainty widens it, I'm never
   a miss. If I give my exposure, any frame that I lost there is such a gap. Giving my exposure or my clock's
   uncertainty never makes a miss of a record that isn't one without it.
2. If my record was too slow or too noisy to show the blink, I'm never a miss.
3. If my record has a frozen run, I'm never a miss.
4. Noise is never reported as a chord, and a clear blink is never reported as a miss. If my record shows
   clear blinks during the predicted event, however many, I'm never a miss.
5. An outline that crosses a confirmed miss is never presented as an acceptable fit. That goes for the
   one that I draw from the printed axes, angle and center, too, and for a miss that's set aside.
6. Fewer than three chords never give an ellipse, and nor do bunched chords, however many there are. They
   give only a circle or a minimum size.
7. The uncertainties are honest: the truth is within one of them two times in three, or more. That goes for
   my chord's ends under slow haze, with dim frames beside a gap and, if I give my exposure, where frames
   were lost. It goes for the outline if the clocks err as stated, even all of them. The exceptions are
   under "Limits" in README.md.
8. Sliding never changes my chord's length or track, and with no clock uncertainty my chord never slides.
9. Setting me aside never changes anyone's track, times or chord length in the table. If I saw a chord, the
   exit code and all that follows the table are as if I'd been deleted, so long as another observer remains.

## Other rules that a user would notice
### Records
- A record with no frames counts as a gap. One that's malformed or out of order stops the whole run.
- A record's usual interval is the median time between its rows, or the median during the predicted
  event if that's shorter.
- A time of day is within 12 hours of the prediction, once it's corrected, so a record may pass midnight.
- Times, exposures, a clock's correction and the widening for its uncertainty are rounded to the microsecond,
  and an exposure counts as at least one. A null for any of an observer's optional numbers is bad input.

### Chords and misses
- Chords and dips are sought near the predicted event: as far on each side as the event is long, or
  50 frames if that's more.
- Farther off, only a blink as clear as a chord's counts, against the light around it. It spoils a
  miss, but not a chord. A single dark frame, a shallower dip or a slow change there is ignored.
- A chord needs two or more frames that lose at least half of the predicted depth, at six standard
  errors, or more if the record is short. A fade that takes more than a second or so, such as a cloud's, is
  usually not used.
- Near the predicted event, a second blink spoils a chord. With no chord, a single dark frame or a dip of a
  fifth of the predicted depth spoils a miss. Two blinks count as one if the return between them is shorter
  than either, even if the star goes darker than predicted.
- Several blinks or dips are each weighed against the light between them. Dips count so only if over twice
  as many frames are dimmed as are brightened alike, since a burst of noise does both. If the light keeps to
  two distinct levels, about half of the predicted depth or more apart, the star vanishes more than once.
- A dip that fills a third of the search or more is weighed against the rest of it, if that's five frames
  or more and the light falls or rises within ten frames or so. A slow drift isn't such a dip.
- A single frame that's far above or below both its neighbors is left out when a blink is found and
  timed, as if it were a gap. It still counts as noise, so a wild one such as -9999 can spoil a chord.
- Frames share their noise if the camera repeats each exposure, or the star twinkles slowly. Then a
  chord's fall and rise also have to average twice the largest step in the light around it, and a miss
  needs a predicted loss of two and a half times that step.
- A frozen run's frames are neighbors even across a gap or a blank row. With an uncertain clock, it's the
  earliest in the widened event, and any other reason in the plain event is reported ahead of it.
- A record that's a miss in its widened event, but not in the plain one, is reported as in the plain one.

### Timing a blink
- A blink of two frames is timed by the predicted depth. Its uncertainty allows for any other.
- The sky is hazy if, away from the blink, the light just before a frame clearly foretells it better than the
  overall level does. Slow twinkling counts. The blink is then the light's greatest sudden fall and rise, and
  each is timed against the frames beside it, with an uncertainty that allows for the drift.
- Under haze, that fall and rise have to average twice any other step in the light, and each be one and a half
  times it. Otherwise the sky changes too much to time the blink.
- A record with a gap still gives a chord. An edge that falls in the gap is put at its middle, give
  or take a third of its length.
- One partly dark frame beside a gap may be the edge itself. If the next is dim too, by two fifths as much or
  more, the edge is in the gap. The same goes on the dark side, for frames that are a little bright.
- If the frames beside a gap are dim in some other way, or up to ten are nearer dark than bright, the edge
  is put at the gap's middle, and its uncertainty reaches to the end of them.
- A shorter exposure than the usual interval leaves the camera idle for part of it. An edge may fall
  there as in a gap, and each uncertainty is wider by 0.3 times the idle share: 15% if that's half. It's
  wider still in a blink of two frames, whose depth can't show whether an edge fell in an exposure.
- A longer exposure than the usual interval means that some rows repeat one, and are off its middle. If
  the record is still used, each edge gains an uncertainty of twelve times the excess, up to 0.4 of an
  exposure. A camera that slows to under two thirds of its pace, just for the event, isn't used.

### The outline
- The minimum size is the length of the chord that's longest after twice its uncertainty is taken off.
- Chords whose tracks are closer than a fiftieth of the minimum size count as one toward the three.
- A miss among the chords, and too few separate tracks, are reported ahead of bunched chords.
- Where plain rounding would take the printed outline across a miss, each axis loses one in its last
  digit, or the center and the angle get more digits, or both. If that's not enough, it's refused.
- If several misses that are set aside rule out the outline, the report names, counts and draws the first in
  the event, with any among the chords ahead of the rest.
- The uncertainties allow for every roughness up to 15% of the radius that the chords don't rule out.
  So three chords that lie exactly on an ellipse still leave its size uncertain by a few percent.

### Clocks
- In the uncertainties, each clock counts as a tenth more uncertain than it's said to be.
- In measuring the roughness, each clock counts as three times as uncertain as it's said to be. So an
  unlucky slide isn't roughness, but one that's far beyond its clock's uncertainty is.
- If nearly all of the clocks are very uncertain, they may slant and stretch an ellipse by chance. That's
  where they could shift its edge along the path, against its center, by a quarter of the long axis that
  it would have with no slant. Each uncertainty then takes in every lesser slant, either way. That often
  makes the long axis too uncertain, and a circle is tried.
- In the advice on clocks, the greatest chord length is that of any chord that isn't set aside, firm or not.

### The report
- No number in the report has a minus sign if all of its digits are zero.
- The same input always gives the same report.
