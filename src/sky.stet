// What the survey has observed.
import ./career { Day }

pub type Seconds = Int where 1 <= it <= 1_000_000

// `public_on` is the first day after the private period.
pub data Exposure { taken_on: Day, public_on: Day, seconds: Seconds } where taken_on <= public_on

pub data PrivatePeriod { days: Size }

// An exposure keeps the date that it's given here, even if the survey's period changes later.
pub fn PrivatePeriod.exposure(self, taken_on: Day, seconds: Seconds) -> Exposure {
  Exposure { taken_on, public_on: taken_on + @days, seconds }
}
