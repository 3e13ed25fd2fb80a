# Reviews

## 2027-01-08, at 2596866
Three bugs, all in judging one observer's record. None was found in setting an observer aside, or in the
advice's new rule.

### What was tried
- 3,000 nights made from known ellipses, with any heading, uncertain clocks and observers set aside. The
  long axis was within its uncertainty in 89% of 1,636 ellipses, and never beyond four. In all 1,379 nights
  with a chord or an unused record set aside, the exit code and all after the table were as if deleted.
- 6,000 hostile nights, with tied and grazing tracks, wild values, trimmed records and extreme clocks and
  exposures. There was no panic, NaN or infinity.
- Files that were empty, cut short or doubled, odd names and paths, the ends of the ranges, and each wrong
  type for `set_aside`. A set-aside miss among, on, beside and just clear of the chords. The advice on
  either side of a tenth.
- 2,000 observers (3 s), and a million frames at three levels of noise (under 2 s).
- Several blinks in one record, wrong predicted depths, gaps, black frames and a changing sky.

### Bugs, worst first
Each uses this `night/event.json`, whose predicted event is from 96.5 to 103.5 s. Write the record as shown,
and run `tmp/main night`.

```json
{
  "velocity_km_s": { "east": 10, "north": 0 },
  "prediction": { "time": "100", "uncertainty_s": 1.5, "duration_s": 4, "magnitude_drop": 2.5 },
  "observers": [{ "name": "A", "east_km": 0, "north_km": 0, "record": "a.csv" }]
}
```

**1. Under slow haze, a sharp blink gives a chord four times too long.** The star loses the predicted 90% at
once, for 2 s, while the sky dims and clears smoothly over 20 s.

```sh
awk 'BEGIN { print "time,brightness"; for (i = 900; i <= 1100; i++) {
  sky = 1000 - 400 * cos(6.283185 * (i - 1020) / 200)
  print i / 10 "," (i >= 990 && i < 1010 ? 0.1 : 1) * sky } }' > night/a.csv
```

- Right: 98.95 to 100.95, a chord of 20 km, or else `not used`. NOTES.md's rule 6 says that the uncertainties
  are honest, and README.md's Limits excuse only a quick cloud. This sky with no blink is `not used`.
- Got: `98.024 ± 0.469 to 105.971 ± 0.482, a chord of 79.5 ± 6.7 km`, which is also the minimum size. The
  return is ten uncertainties late, at a time when nothing happens.
- A shallow event needs only mild haze. With a `magnitude_drop` of 0.3, a blink to match, this sky at ±10% and
  2% noise, 94 records in 100 gave a chord that was off by more than three uncertainties. With the haze at
  a random phase, about one edge in seven was off by more than four.

**2. A record with three clear blinks is a confirmed miss.** The star vanishes for two frames at 98, 100 and
102 s, as it might in a graze. There's no noise.

```sh
awk 'BEGIN { print "time,brightness"; for (i = 950; i <= 1050; i++)
  print i / 10 "," (i >= 980 && i < 1022 && i % 20 < 2 ? 100 : 1000) }' > night/a.csv
```

- Right: `not used`. Rule 5 says that a clear blink is never a miss, and NOTES.md that even a single dark
  frame spoils one. One of these blinks alone is a chord, and two are `not used`. The Limits let a burst of
  noise hide a blink, but this record has nothing in it besides the blinks.
- Got: `miss`, with or without `"exposure_s": 0.1`. On a track 13 km from the center of an asteroid of 40 by
  30 km, with three good chords, the outline rests against this "miss", and its short axis is 26.6 km (exit 0).
- In a record of 16 s with 3% noise, five such blinks 1.5 s apart were a miss 92 times in 100.

**3. A second blink is passed over, and puts the first one's return a frame or more late.** The star goes to
0, a little deeper than predicted, for 2 s. It's back for 1.2 s, and then gone for 1 s.

```sh
awk 'BEGIN { print "time,brightness"; for (i = 920; i <= 1080; i++)
  print i / 10 "," (i >= 980 && i < 1000 || i >= 1012 && i < 1022 ? 0 : 1000) }' > night/a.csv
```

- Right: `not used: the star vanishes more than once`, as it is with 100 in place of 0. NOTES.md says that a
  second blink spoils a chord, unless the return between them is shorter than either.
- Got: `97.950 ± 0.001 to 100.051 ± 0.001, a chord of 21.0050 ± 0.0077 km`. The star returned at 99.95 and at
  102.15, so that's a hundred uncertainties from the nearer. With 3% noise, 78 records in 100 gave a chord.
- With a `magnitude_drop` of 1, and the second blink at 102.0 to 102.9, the return is `100.451 ± 0.001`.

### Known gaps, for the owner to decide
README.md or NOTES.md names each of these. Each was seen, and could mislead a user.
- **A skipped chord's bad clock gives a wrong outline with no warning.** On that asteroid of 40 by 30 km, take
  chords at -10, -9, -7 and 10 km, the last 3 s late. The long axis is 64.8 ± 5.4 km, with exit 0 and no
  advice. With -9.9 for -9, and 2 s late, it's 55.2 ± 4.2 km, and the good clock at -7 is named.
- **A good far chord can still be named.** With chords at -10, -8.05, -6.1 and 10 km, and the third 0.06 s
  late, the advice calls the fourth 0.309 s early.
- **Setting a distrusted miss aside doesn't show the outline without it,** if that would cross it. You get a
  minimum size. That's NOTES.md's open question, and it means that `set_aside` can't undo bug 2.
- **Black frames can pass for a chord, or lengthen one.** Three give 3.000 ± 0.013 km. One on each side of a
  6 s dropout, dark as predicted, gives 61.00 ± 0.20 km. With a `magnitude_drop` of 0.2, two that come 1.5 s
  after a chord of 20 km make it 37.0056 ± 0.0081 km.
- **Other false misses:** a clean blink of 2 s that loses 15% of the light where 90% was predicted; a blink of
  24 s in a record of 26 s; and, with no `exposure_s`, a blink between the frames of a camera that's mostly idle.
- **A copy of a record counts as another chord.** Two chords and a copy of one gave an ellipse.

## 2027-01-08, a second review, at 25b95da
Three more bugs, two of them with an edge that falls in a gap. The code is as it was, so those above still stand.

### What was tried
- 4,200 nights from smooth ellipses of up to 5 to 1, with grazing chords, unlike cameras, edges in gaps,
  uncertain clocks and near misses. One had an axis beyond three uncertainties, and none beyond five.
- 2,500 nights with bumps of up to 1 km and up to 60 chords, each run again with the observers reversed.
  Sixteen had an axis beyond three. In both sets, a circle was checked only if the asteroid was round.
- 1,200 nights with a miss close on each side, for asteroids of 0.2 to 2,000 km, far from the origin and with
  any heading. No outline, rebuilt from the printed digits by other code, crossed a miss, or was drawn in its row.
- Records with a byte order mark, CRLF, quotes, other encodings, repeated or extra columns and thousands
  separators. Midnight with and without a correction, Unix times, links and a full disk. Each was read
  rightly, or refused with a message.
- Single blinks of many depths, lengths and places, in records cut at many places. 12,000 returns in a gap,
  with three kinds of noise. 2,000 observers with uncertain clocks (29 s).

### Bugs, worst first
Bugs 4 and 5 use the `night/event.json` above. Write the record as shown, and run `tmp/main night`.

**4. If the star is a little dim after a gap, a return in the gap is put at its far end, with a tiny
uncertainty.** The blink is from 97.95 to 99.95 s, or 20 km. The rows from 99.6 to 103.4 s are missing, and the
next three are 5% dim, as they might be after a bump or a cloud.

```sh
awk 'BEGIN { print "time,brightness"; for (i = 900; i <= 1100; i++) if (i < 996 || i >= 1035)
  print i / 10 "," (i >= 980 && i < 1000 ? 100 : i >= 1035 && i < 1038 ? 950 : 1000) }' > night/a.csv
```

- Right: a return at `101.500 ± 1.327` and a chord of `36 ± 13 km`, as it is with 1000 in place of 950. NOTES.md
  puts an edge that falls in a gap at its middle, and rule 6 says that the uncertainties are honest. One dim
  frame could be the return itself, but no sudden return dims three alike.
- Got: `97.950 ± 0.002 to 103.456 ± 0.012, a chord of 55.06 ± 0.12 km`, which is also the minimum size. That's
  about 290 uncertainties from the truth, and nothing in the report shows that there was a gap.
- With 1% noise, and light that recovers from 90% over four frames, 100 records in 100 were off by more than
  ten uncertainties. With steady light and normal noise, only 1 in 6,000 was.

**5. A plain dip in the predicted event is a confirmed miss, if it fills over half of a short record.** The
record is from 96 to 106 s, with no noise. The star loses 30% at once at 100 s, and is back at 105.5 s.

```sh
awk 'BEGIN { print "time,brightness"; for (i = 960; i <= 1060; i++)
  print i / 10 "," (i >= 1000 && i < 1055 ? 700 : 1000) }' > night/a.csv
```

- Right: `not used`, as it is if the record runs from 90 to 110 s. NOTES.md says that a dip of a fifth of the
  predicted depth spoils a miss, and this is a third. README.md excuses only a blink of under a fifth, or one
  that's three times as long as the event. This one is shorter than the event.
- Got: `miss`. With 3% noise, that's 16 records in 100.

**6. Three chords that agree with an ellipse are refused as too rough, if one edge is near the end of a gap.**
The asteroid is a smooth 40 by 30 km, and there's no noise. B's star returns at 101.95 s, and B has no rows from
101.9 to 104.8 s.

```sh
cat > night/event.json <<'END'
{ "velocity_km_s": { "east": 10, "north": 0 },
  "prediction": { "time": "100", "uncertainty_s": 1.5, "duration_s": 4, "magnitude_drop": 2.5 },
  "observers": [{ "name": "A", "east_km": 0, "north_km": 12, "record": "a.csv" },
    { "name": "B", "east_km": 0, "north_km": 0, "record": "b.csv" },
    { "name": "C", "east_km": 0, "north_km": -12, "record": "c.csv" }] }
END
awk 'BEGIN { print "time,brightness"; for (i = 900; i <= 1100; i++)
  print i / 10 "," (i >= 988 && i < 1012 ? 100 : 1000) }' | tee night/c.csv > night/a.csv
awk 'BEGIN { print "time,brightness"; for (i = 900; i <= 1100; i++) if (i < 1019 || i >= 1049)
  print i / 10 "," (i >= 980 && i < 1020 ? 100 : 1000) }' > night/b.csv
```

- Right: an ellipse, and exit 0. Five ends lie exactly on the true one, and the sixth's gap holds its true
  time. NOTES.md counts as roughness only the scatter that's beyond the timing. Deleting *more* of B's rows,
  from 101.0 to 105.9 s, gives axes of 40.0 ± 1.1 and 30.00 ± 0.72 km.
- Got: exit 1, and `There's no acceptable outline, because the chords' ends are too far from the best one that
  crosses no miss`. The minimum size is `54 ± 10 km`.
- With three well-spread chords, and a gap of 3 s placed at random over one edge, 22 nights in 279 were refused so.

### Known gaps, for the owner to decide
README.md or NOTES.md allows each of these. Each was seen, and could mislead a user.
- **A chord that's long only because of a gap sets the "greatest chord length".** Five exact chords from -12 to
  12 km give the ellipse of 40 by 30 km. Add a sixth whose return is in a gap of 9 s (75 ± 30 km), and they're
  called bunched, and give a circle of 37.2 ± 1.3 km. It also silences the advice on a clock that's 0.4 s late.
- **The minimum size can be far more than was seen.** That sixth chord alone gives `Minimum size  75 ± 30 km`,
  though the star was seen dark for only 30 km.
- **A thin asteroid that moves lengthwise gets no outline without misses.** Seven exact chords that cover 11 km
  of the 12 km width of a 40 km asteroid are called bunched, and give only a minimum size.
- **A circle can be smaller than a chord.** Chords of 39.19 and 38.55 km, between misses 37 km apart, give a
  diameter of 37.0 ± 1.9 km, with exit 0.
- **An uncertain clock can lose a good chord.** Take a record of 20 minutes that dims steadily by 30%, and a
  `magnitude_drop` of 0.3. Its chord is 19.88 ± 0.12 km. With a `clock_uncertainty_s` of 60, it's `not used: a
  blink at 565.100, outside the predicted event`, where there's none.
- **The observers' order changes the uncertainties.** Reversing two took a diameter from ± 0.24 to ± 0.46 km.
  In 14 of the 2,500 nights, reversing them changed which of an ellipse, a circle or a minimum size was given.
