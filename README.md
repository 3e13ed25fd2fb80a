# shadow

When an asteroid passes in front of a star, its shadow sweeps across the Earth, and each observer in its
path sees the star blink out. `shadow` is a command that times those blinks in the observers' light records,
and works out the asteroid's outline from them. It prints the size, its uncertainty and a drawing.

The report uses four words of its own:

- An observer's *track* is the straight line along which they cross the shadow. It's given as a distance
  from the origin of the observers' positions, toward the left of the shadow's motion.
- A *chord* is the part of a track where the star was hidden, so it spans the asteroid from side to side.
  Its ends come from the blink's two *edges*, which are the star's disappearance and its return.
- A *miss* is a record that confirms that the star wasn't hidden, so the outline can't cross that track.
  A record that shows no blink is only a miss if it was good enough to have shown one.
- The *roughness* is how far the chords' ends scatter about the outline, beyond what their timing and
  clocks explain. It comes from the asteroid's bumps.

## Running it
Build the program, and give it a folder. The one in `example` holds a made-up night, with an asteroid of
52 by 34 km.

    stet build
    tmp/main example

That prints a table of what each observer saw, a summary and a drawing:

```text
Observer  Track (km)  Saw
Alder          20.62  miss
Birch           9.08  03:14:20.265 ± 0.023 to 03:14:22.542 ± 0.011, a chord of 29.60 ± 0.32 km
Cedar           1.00  03:14:21.087 ± 0.007 to 03:14:24.091 ± 0.007, a chord of 39.05 ± 0.11 km
Dogwood        -5.69  03:14:16.898 ± 0.011 to 03:14:19.900 ± 0.011, a chord of 39.03 ± 0.20 km
Elm           -14.85  03:14:18.121 ± 0.006 to 03:14:20.824 ± 0.006, a chord of 35.13 ± 0.10 km
Fir           -21.38  03:14:17.436 ± 0.009 to 03:14:19.495 ± 0.009, a chord of 26.76 ± 0.15 km
Gum           -27.85  not used: a gap from 03:14:20.241 to 03:14:21.341
Hazel         -31.31  miss

From 5 chords and 2 misses: an ellipse.
Long axis       51.7 ± 1.5 km
Short axis      33.67 ± 0.81 km
Mean diameter   41.70 ± 0.93 km
Position angle  113.6 ± 3.5 degrees east of north
Center          4.22 ± 0.53 km east and -3.65 ± 0.49 km north, at 03:14:20.000
Roughness       0.55 km

- - - - - - - - - - - - - - - - - - - - - - - - - - - -   Alder (miss)

            ..'''''''''....
         .''               ''..
       .'                      ''..
      :                            '.
     R===============================D..                  Birch
    .'                                  '.
    :                                     :
    :                                      '.
    R==========================================D          Cedar
    '.                                        '.
     :                                         '.
     '.                                         '.
      :R==========================================D       Dogwood
       :                                          :
        '.                                         :
         '.                                        :
          '.                                       :
            R======================================D      Elm
              '.                                   :
                '.                                .'
                  '.                              :
                    R============================D        Fir
                       ''..                   .''
                           '''...         ...'
                                 '''''''''

- - - - - - - - - - - - - - - - - - - - - - - - - - - -   Hazel (miss)

The shadow moves to the right. The star disappears at D, and returns at R.
North is 23 degrees clockwise from up. A column is 0.92 km, and a row twice that.
```

The exit code is 0 for an acceptable outline, 1 for none, 2 for bad input and 3 if the output was lost.

## Input
The one argument is a folder that holds `event.json` and the records.

```json
{
  "velocity_km_s": { "east": 12, "north": 5 },
  "prediction": { "time": "03:14:20", "uncertainty_s": 1.5, "duration_s": 4, "magnitude_drop": 2.5 },
  "observers": [
    { "name": "Birch", "east_km": 10, "north_km": 14, "record": "birch.csv", "exposure_s": 0.1 }
  ]
}
```

- Positions are on the shadow plane, which is at right angles to the starlight. The velocity is the
  shadow's, relative to the observers.
- `time` is when the shadow's center should pass nearest to the plane's origin, give or take
  `uncertainty_s`. `duration_s` is the longest blink that's expected. Together they set each
  observer's *predicted event*: the time at that place, plus or minus half the duration and the
  uncertainty.
- `magnitude_drop` is how much the light should dim in a blink. It sets the *predicted depth*, which is the
  share of the light that's lost. A drop of 2.5 is a depth of 90%.
- A record is a CSV file whose first line names the columns `time` and `brightness`. The time is the
  middle of the exposure, and is written as the prediction's is: `HH:MM:SS.sss`, or a number of
  seconds. The brightness is linear, in any unit, with the sky taken off. It's blank for a dropped frame.
  Give one row for each exposure. Two observers who give the same `record` are bad input.
- `exposure_s` is optional. It's the length of one exposure during the event, above 0 and at most a
  million seconds. It lets the program notice lost frames, and allow in a chord's uncertainties for the
  time when the camera wasn't exposing. Without it, the camera is taken to expose for the whole of the
  record's *usual interval*, which is the typical time between its rows.

## Reading the report
### What the chords give
Three or more chords can give an ellipse, two a circle, and one only a minimum size. *Bunched* chords give
no more than a circle. Chords are bunched if their tracks span less than a third of the greatest chord
length, and less than half the distance between the nearest misses on either side, if both sides have one.

A miss between two chords' tracks, or on one, rules out every outline. A miss beside them holds the outline
back. The outline may then touch that track, and the report says so.

An outline is refused if its roughness is over 15% of its mean radius, or if its long axis is uncertain by
more than half. A circle is tried in place of an ellipse that's too uncertain. If there are chords but no
acceptable outline, the report says why, and gives a minimum size.

### Why a record is `not used`
A record that's neither a chord nor a miss takes no part in the fit. Its row gives one reason, even if
several apply.

| The reason | What it means |
|-|-|
| a gap from … to … | No blink was found, but one could have come while the camera wasn't looking. A *gap* is a blank frame, a part of the predicted event that the record doesn't reach, or two neighboring frames that are more than one and a half usual intervals or exposures apart. |
| the camera froze from … to … | The record would otherwise be a miss, but it has a frozen run, as described below. The times are those of the earliest such run's first and last frames. |
| more rows than exposures | The usual interval is less than two thirds of `exposure_s`, so the rows must repeat exposures. |
| too little steady starlight outside the predicted event | The star's usual brightness can't be measured. A miss needs 20 frames that show it outside the event. |
| too slow to rule out a brief blink | The camera takes fewer than ten frames in the predicted duration. |
| too noisy to rule out a brief blink | A blink of a fifth of the predicted duration could have been lost in the noise. |
| a dip at …, too brief or shallow to time | The light dropped too much for a miss, but not far enough, long enough or clearly enough for a chord. |
| the star brightens at …, which could hide a blink | The light clearly rose by half of the predicted depth or more, during or near the event. That could hide a blink, or be the only part of the record that's outside one. |
| a blink at …, outside the predicted event | The star vanished, but at the wrong time. The observer's clock may be wrong. |
| the star vanishes more than once | There are several blinks, so no one chord describes them. |
| the star isn't seen both before and after the blink | The star is still hidden where the record ends or begins, or the part of it that's near the event. |
| the sky changes too much to time the blink | The sky was hazy, and the blink's edges can't be told from the other changes in the light. |

A *frozen run* is ten or more neighboring frames with exactly the same brightness, taken at its full length.
At least one of them is in the predicted event, and over half of the record's other neighboring pairs differ.

## Clocks
An observer may give two more numbers. Each is 0 if it's left out, and 0 changes nothing.

- `clock_correction_s`, from -86,400 to 86,400, is a known error. It's added to every time in their
  record, and the report is as if the record had been written so. A clock that's 18 s fast needs -18.
- `clock_uncertainty_s`, from 0 to 3,600, is the standard deviation of the error that's left, which is the
  same throughout the record and independent of other clocks. Their predicted event is wider by three
  times it at each end, for every rule, so a miss needs a longer record.

An uncertain clock lets its chord slide along its track in the fit, weighed against that uncertainty. A
millisecond changes almost nothing, and with a minute the chord still gives its length. The outline's
uncertainties allow for the clocks. The table of observers and the minimum size are unslid, with the
timing's uncertainties alone. With an outline, each such chord is drawn where it slid to, and gets a line:

    Cedar's chord fits best 1.000 s earlier.

**Which clock to check.** The middles of an ellipse's chords lie on a straight line. A chord is *firm* if
its middle's uncertainty, from timing and clock together, is under a fiftieth of the greatest chord length.
With four or more, each is compared, unslid, with the least-squares line through the other firm chords'
middles. It's *out of line* if it's off by more than a fifteenth of the greatest chord length, and more
than five times as far as any of those others. But it's *skipped* if their tracks span less than a tenth of
that length: it's then never out of line, and still counts as firm when they're compared. If exactly one
chord is out of line, the summary ends with this advice, which changes no fit or exit code. It can mislead,
as "Limits" explains.

    Check Cedar's clock: its chord is 1.000 s later than the others suggest.

## Setting an observer aside
To see the outline without someone, give them `"set_aside": true`. `false` is the same as leaving it out,
and any other value is bad input. Their record is still read and judged, and their row in the table ends
with `(set aside)`, but they take no part in the fit. Any number may be set aside.

- If they saw a chord, the exit code and all that follows the table are as if they'd been deleted. With no
  chord left, there's no size.
- **A miss that's set aside is still confirmed, so no outline may cross it.** The fit is made without it,
  and it can't keep chords from being bunched. If that fit crosses it, you get only a minimum size, and the
  report names, counts and draws the miss. Otherwise it isn't counted or drawn. To see an outline across a
  miss, you have to delete the observer.

## What's proved
`stet prove --thorough` proves these rules for every input. They cover the work between reading the files
and writing the report. Both of those are only tested, as is the exit code.

- **Places and times.** An observer's track, and the time at which the shadow's center should pass
  them, lead back to where they stood, to a millimeter. Their predicted event is that time, plus or
  minus half the duration and the uncertainty, to about a microsecond (or 14 digits, if it's years off).
  It's then widened at each end by three times their clock's uncertainty, to a microsecond.
- **Chords.** A chord is on its observer's track. Its ends were over that observer at the times found
  for the blink, unless the shadow had moved ten million km by then. Finding those times is only tested.
- **Gaps.** A record is never a miss unless it spans the predicted event, with no blank frame in it and
  no two neighboring frames more than one and a half of its usual intervals apart. Working out the usual
  interval is only tested.
- **Lost frames.** If the exposure is given, no two neighboring frames of a miss are more than one and a
  half exposures apart during the predicted event, so there's no room for a lost one. Giving it never
  makes a miss of a record that isn't one without it.
- **Repeated exposures.** A record whose usual interval is less than two thirds of its given exposure is
  neither a chord nor a miss. A miss's given exposure is under a fifth of the predicted duration.
- **Slow records.** In a miss, every moment of the event is within a tenth of the predicted duration of
  a frame, and at least 20 frames are outside the event.
- **Noisy records.** In a miss, a blink of a fifth of the predicted duration would have been at least
  eight standard errors deep. That's by the measured brightness and noise, and the depth that the
  magnitude drop gives. Working out those three is only tested.
- **Frozen cameras.** A record with a frozen run is never a miss. That the report gives the earliest run's
  times, and keeps any other reason, is only tested.
- **Wrong clocks.** All of a miss's record was searched for a blink, however far from the predicted
  event. It isn't proved that the search sees a blink that's there, even during the event.
- **Uncertain clocks.** A record is a miss only if it's one both in the widened event, and without the
  clock's uncertainty. So it has no gap in the widened event. Correcting its times is only tested.
- **Slides.** A chord that's slid for the drawing keeps its track, and its length to a millimeter, within
  ten million km of the origin. It isn't moved if its clock has no uncertainty, or if there's no outline.
  How the fit weighs a slide, and how far it goes, are only tested.
- **Misses.** No accepted outline crosses a confirmed miss, even one that's set aside. Every observer in
  the event is taken into account, each on their own track.
- **Setting aside.** Just the observers who ask are set aside, and that changes nobody's track, times or
  chord length, or whether they're a miss. Setting a chord aside gives the same outline or minimum size as
  deleting it, and the same observers to count and draw. Setting a miss aside gives the same outline as
  deleting it, before rounding, if both give one. That such a miss costs you the outline only when it's in
  the way is only tested.
- **Own records.** There's no report if two observers give the same file name as their `record`.
- **Few chords.** An ellipse has at least three chords. Two give no more than a true circle, and one no
  outline. Chords that are set aside don't count.
- **Bunched chords.** They never give an ellipse, whatever the observers who are set aside saw.

## What's checked on every run
It's proved that an outline is refused unless it passes these checks.
- The ellipse is rebuilt from the digits to be printed for its axes, angle and center, and must cross
  no confirmed miss. The trigonometry in that check, and putting the digits in the report, are only
  tested.
- The measured roughness is at most 15% of the mean radius, and the long axis's uncertainty at most
  half of its length.

## What's only tested
`stet test --thorough --scripts` tests the rest, on made-up records whose truth is known. It checks that:

- The files are read rightly, each observer gets their own record, and what it showed reaches the fit and
  the report.
- A blink is told from noise, and timed well.
- A clean record with no blink does give a miss, and one with several blinks or dips doesn't.
- A record that isn't used is given the right reason.
- Good chords do give an outline, it's the best fit, and the printed numbers and the drawing describe it.
- The right chord gives the minimum size, and the advice names the right clock.
- The uncertainties are honest. They take the bumps at the chords' ends to be independent, the clocks to
  err as stated, and the positions and velocity to be exact. This is how often the truth was within one of
  them in simulations, with bumps of up to 1 km on an asteroid of about 40 km:

  | What's measured | Within one uncertainty |
  |-|-|
  | A chord's ends, given the exposure, with up to four frames in five lost | 69% to 100% |
  | A chord's ends under slow haze of up to 40% either way, with a period of 12 to 40 s | 71% to 100% |
  | A chord's end in a gap, with two or more clearly dim frames beside it | about 68% to 100% |
  | An ellipse, from chords spread across an elongated asteroid | 65% to 100%, and beyond three at most 2% |
  | The same on a round asteroid, apart from the angle | 57% to 100%, the least for the short axis |
  | A circle, from bunched chords on a round asteroid | 70% to 99% |
  | An ellipse of an elongated asteroid, if one, some or all clocks err by 0.05 to 60 s at 10 km/s | about 70% to 100% |
  | A circle, from two chords on a round asteroid, with such clocks | 70% to 100% |

## Limits
### False misses
- Without `exposure_s`, a record that steadily loses frames, or repeats slow exposures over several rows,
  can be a miss. So can a blink that falls between the frames of a camera that's mostly idle.
- A camera that freezes for under ten frames, or for the whole record, can be a miss.
- A burst of noise can hide a very brief blink.
- Brief blinks can be a miss if each is only five or six standard errors deep. So can blinks that go on all
  through a record, if they blur into noise or the star shows in under a twentieth of the frames.
- A blink of under a fifth of the predicted depth can be a miss. So can a dip of under half of it, if it
  fills most of a short record and either sets in slowly or leaves under five bright frames.
- A blink that fills nearly all of a record, such as 24 s in 26 s, can be a miss. That can happen if it's
  three times as long as the predicted event.

### False and lost chords
- A quick cloud, black frames or a burst of noise can pass for a chord.
- Heavy noise that frames share gave a false chord in up to 2 records in 1,000, and in 1% to 9% of those
  that held only five to ten separate exposures.
- A copy of another observer's record, or a link to it under another name, isn't noticed, and counts again.
- Haze that takes half of the predicted depth often leaves a blink `not used`, and the reason may name the
  haze as a second blink or a dip.
- A very uncertain clock can lose a good chord in a long record that dims.

### A chord's times
- Without `exposure_s`, a chord's times look far more certain than they are if the camera steadily loses
  frames, repeats exposures, pauses between them or slows down for the event.
- The star is taken to vanish at once. One that takes 0.2 to 0.5 s to fade gets uncertainties that are too
  small. Only a third of such edges were within one, and three in ten were beyond three.
- In a noisy blink of two frames that's much shallower than predicted, the ends were within their
  uncertainties as seldom as 64% of the time, and the length 53%.
- A cloud of only a few seconds that's nearly lost in the noise can stretch a shallow blink. About 2 such
  edges in 100 were off by over three uncertainties.
- Black frames just after a shallow blink can lengthen its chord.

### Gaps
- One dim frame beside a gap is taken for the edge, unless the next is dim too by more than twice the
  noise. If the star really came or went in the gap, that time is far off. If it did so in the first of
  several dim frames, the edge may be put in the gap, one and a half uncertainties away.
- Frames beside a gap that lose over half of the blink's depth pass for the blink, if there are more than
  ten of them, or as many as its other dark frames.
- Three good chords can be refused as too rough if one edge is near the end of a gap.
- A chord that's long only because of a gap can make good chords bunched, silence the advice on clocks, or
  be the minimum size.

### The outline
- An ellipse's uncertainties are too small if three or four chords cover only the middle or one side of a
  rough asteroid, though they aren't bunched. With bumps of 1 km the truth was within one as seldom as 24%
  of the time, and almost never if three chords all crossed one tip.
- For the angle of a nearly round outline, the truth is within the uncertainty about half the time. For
  its short axis, that's as seldom as 56% of the time.
- A thin asteroid that moves lengthwise gets no outline without misses, since its chords are bunched.
- A circle's uncertainties hold only if the asteroid is round.
- A circle between two misses can be smaller than a chord.
- The observers' order changes the uncertainties, and rarely whether the result is an ellipse, a circle or
  a minimum size.

### Clocks and the advice
- If all of the clocks, or all but one, are uncertain by about half as long as the blinks last, a circle is
  often all that the chords give.
- To the advice, a real bump or a wrong position looks the same as a bad clock. Two bad clocks, or one
  among few chords, may go unnamed.
- A good chord may be named if it's far from the others, and their tracks span little more than a tenth of
  the greatest chord length.
- A skipped chord is never named, however bad its clock, and it can tilt the line so that a good chord is
  named instead.
