// What the survey has observed.
import ./career { Day }

pub type Seconds = Int where 1 <= it <= 1_000_000

// `public_on` is the first day after the private period.
pub data Exposure { taken_on: Day, public_on: Day, seconds: Seconds } where taken_on <= public_on
