// Why a record is neither a chord nor a miss. These are the report's `not used` reasons.
import ./freeze { Freeze }
import ./record { Gap }

pub type Doubt =
  | gap(record.Gap)
  | frozen(freeze.Freeze)
  | repeated    // there are more rows than exposures
  | unmeasured  // the star isn't seen steadily for long enough
  | too_slow
  | too_noisy
  | dip(Duration)          // too shallow or too brief to be timed
  | rise(Duration)         // the star brightens by enough to hide a blink
  | unpredicted(Duration)  // a blink that's wholly outside the predicted event
  | twice
  | cut_short  // the star is hidden at one end of the record
  | hazy       // the blink can't be told from the changes in the sky
