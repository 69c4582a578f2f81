// Where an astronomer has held a place, and where they're due to.
import time

// A day in UTC, counted from 1970.
pub type Day = time.DayNumber

pub fn day_of(moment: Moment) -> Day { time.date(moment).day_number() }

// From the start of the day `on`, the astronomer has a place at `to`, or none if they've left.
pub data Move { on: Day, to: Text? }

// Each move holds until the next one, so nobody can be at two institutions on one day.
pub data Career { moves: List<Move> = [] }
  where every i in 0..moves.size {
    every j in 0..i { moves[j].on < moves[i].on }
  }

pub fn Career.institution_on(self, day: Int) -> Text? {
  claim if @moves.all(move => day < move.on) { result is none }
  claim every i in 0..@moves.size {
    if @moves[i].on <= day and (i == @moves.size - 1 or day < @moves[i + 1].on) {
      result == @moves[i].to
    }
  }

  (try @moves.last_where(move => move.on <= day)).to
}

pub fn Career.is_member_on(self, day: Int) -> Bool { @institution_on(day) is not none }

// Replaces everything from the move's day on. A move that goes nowhere new isn't recorded, so a
// plan can be canceled by replacing it with a move to where the astronomer already is.
pub fn Career.after(self, move: Move) -> Career {
  claim every day: Int {
    result.institution_on(day) == if day < move.on { @institution_on(day) } else { move.to }
  }

  kept = @moves.find_where(each => each.on >= move.on) else @moves.size
  var moves = copy @moves[..kept]
  if @institution_on(move.on - 1) != move.to { moves.push(move) }
  Career { moves }
}

// Returns the latest day before `today` on which the astronomer had a place.
fn Career.last_member_day(self, today: Day) -> Int? {
  claim if result is some(last) { last < today and @is_member_on(last) }
  claim every day: Int {
    if day < today and @is_member_on(day) { result is some(last) and day <= last }
  }

  at = try @moves.find_last_where(move => move.on < today and move.to is not none)
  if @moves.get(at + 1) is some(next) { min(next.on, today) - 1 } else { today - 1 }
}

// Returns the day of a leaver's latest departure, which is their first without a place. It's none
// for a member, or one who never was.
pub fn Career.departure(self, today: Day) -> Int? {
  claim if result is some(left) {
    left <= today
      and @is_member_on(left - 1)
      and every day in left..=today { not @is_member_on(day) }
  } else {
    @is_member_on(today) or every day: Int { day > today or not @is_member_on(day) }
  }

  if @is_member_on(today) { return none }
  (try @last_member_day(today)) + 1
}

// Whether the astronomer is a leaver, whose latest departure came after that day.
pub fn Career.left_after(self, day: Day, today: Day) -> Bool {
  claim result == (not @is_member_on(today) and any last in day..today { @is_member_on(last) })

  @departure(today) is some(left) and day < left
}

// Returns the first day, from `today` on, on which the astronomer has a place.
pub fn Career.next_member_day(self, today: Day) -> Day? {
  claim if result is some(first) { today <= first and @is_member_on(first) }
  claim every day: Int {
    if today <= day and @is_member_on(day) { result is some(first) and first <= day }
  }

  if @is_member_on(today) { return today }
  (try @moves.first_where(move => move.on > today and move.to is not none)).on
}

// Whether every place that this career has before `today` is one that `earlier` had too.
pub fn Career.adds_no_past_day(self, earlier: Career, today: Day) -> Bool {
  claim result == every day: Int { @agrees_on(earlier, day) or day >= today }

  // Neither career changes between these days.
  @moves.all(move => move.on >= today or @agrees_on(earlier, move.on))
    and earlier.moves.all(move => move.on >= today or @agrees_on(earlier, move.on))
}

fn Career.agrees_on(self, earlier: Career, day: Int) -> Bool {
  not @is_member_on(day) or @institution_on(day) == earlier.institution_on(day)
}
