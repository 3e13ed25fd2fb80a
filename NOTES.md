# Notes

## Open questions about the spec
- The spec speaks of "the predicted event", but doesn't list a prediction among the inputs. The event
  file has to give one: its time, how far off that may be, its longest duration and its magnitude drop.
- The spec doesn't say what confirms a miss. Here a record has to be free of gaps and of dips, and be
  quick and clean enough to have shown a blink that lasted a fifth of the predicted duration.
- The spec doesn't say what makes a fit acceptable, beyond the misses. Here the chords' ends also have
  to lie near the outline: their scatter may be at most 15% of its mean radius.

## Rules that must always hold
1. If my record has a gap during the predicted event, I'm never counted as a miss.
2. If my record was too slow or too noisy to show the blink, I'm never counted as a miss.
3. An outline that crosses a confirmed miss is never presented as an acceptable fit.
4. Fewer than three chords never give an ellipse: only a circle or a minimum size.
5. Noise is never reported as a chord, and a clear blink is never reported as a miss.
6. The uncertainties are honest: the truth is within one of them two times in three, or more.
