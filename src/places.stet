// Whether an institution has a place for each of its members.
import ./career { Career, Day }

pub fn headcount(careers: [Career], institution: Str, day: Int) -> Int {
  careers.count(career => career.institution_on(day) == institution)
}

// Returns the first day, from `today` on, with more members than places. A day is counted once all
// of its moves are made, so their order doesn't matter.
pub fn first_overfull_day(careers: [Career], institution: Str, places: Int, today: Day) -> Day? {
  claim if result is some(day) {
    today <= day and headcount(careers, institution, day) > places
  }

  claim every day: Int {
    if today <= day and headcount(careers, institution, day) > places {
      result is some(first) and first <= day
    }
  }

  days = days_to_count(careers, institution, today)
  prove every day: Int {
    if today <= day {
      any counted in days {
        counted <= day
          and headcount(careers, institution, day) <= headcount(careers, institution, counted)
      }
    }
  } by {
    no_rise_without_arrival(careers, institution, days, today, day)
  }

  days.filter(day => headcount(careers, institution, day) > places).min()
}

// Whether `days` has today, and each later day on which somebody arrives.
spec fn has_arrivals(days: [Day], careers: [Career], institution: Str, today: Day) -> Bool {
  days.has(today) and every career in careers {
    every move in career.moves {
      if move.on > today and move.to == institution { days.has(move.on) }
    }
  }
}

fn days_to_count(careers: [Career], institution: Str, today: Day) -> List<Day> {
  claim has_arrivals(result, careers, institution, today)
  claim every day in result { today <= day }

  var days = Set<Day>()
  days.add(today)
  for career in careers {
    for move in career.moves {
      if move.on > today and move.to == institution { days.add(move.on) }
    }
  }

  days.keys()
}

// A headcount only rises when somebody arrives, so the days in between needn't be counted.
proof fn no_rise_without_arrival(
  careers: [Career],
  institution: Str,
  days: [Day],
  today: Day,
  day: Int,
) {
  require has_arrivals(days, careers, institution, today), today <= day
  decreases day - today
  claim any counted in days {
    counted <= day
      and headcount(careers, institution, day) <= headcount(careers, institution, counted)
  }

  if not days.any(counted => counted == day) {
    no_rise_without_arrival(careers, institution, days, today, day - 1)
    prove every career in careers {
      if career.institution_on(day) == institution { career.institution_on(day - 1) == institution }
    }
  }
}
