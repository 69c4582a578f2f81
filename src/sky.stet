// What the survey has observed.
import ./career { Day }

pub type Seconds = Int where 1 <= it <= 1_000_000

// `public_on` is the first day after the private period.
pub data Exposure { taken_on: Day, public_on: Day, seconds: Seconds } where taken_on <= public_on

pub data PrivatePeriod { days: Size }

// An exposure keeps the date that it's given here, even if the survey's period changes later.
pub fn PrivatePeriod.exposure(self, taken_on: Day, seconds: Seconds) -> Exposure {
  Exposure { taken_on, public_on: taken_on + @days, seconds }
}

pub data Ingredient { id: Text, exposure: Exposure }

// A stack has its own copy of each exposure's facts, so that checking it takes no lookups. Those
// never change, so the copy can't go stale. The list is shared, since each request reads many
// stacks.
pub data Stack { tile: Text, ingredients: Frozen<List<Ingredient>> }

// The total exposure time, in seconds.
pub fn Stack.depth(self) -> Int {
  // The claims about which stack is chosen call this too, so they wouldn't notice a slip in it.
  claim result == @ingredients.value.map(each => each.exposure.seconds).sum()

  @ingredients.value.sum(each => each.exposure.seconds)
}
