// Which data one astronomer may use for one project, and from when.
import ./career { Career, Day }
import ./sky { Exposure, Stack }

// `declared_on` is none if the astronomer named no project, or one that they haven't declared.
pub data Applicant { career: Career, declared_on: Day? }

// The policy. An exposure is open to everyone once it's public, and before that to members. A
// leaver keeps it for a project if they were still a member when both it and the project existed.
//
// An exposure can be dated after `day` if the clock has stepped back, or a request is under way at
// midnight. Today's member may have left by then, so it isn't open to them yet.
pub spec fn Applicant.may_use(self, exposure: Exposure, day: Int) -> Bool {
  exposure.public_on <= day
    or (exposure.taken_on <= day and @career.is_member_on(day))
    or (@declared_on is some(declared) and any earlier: Int {
      earlier < day
        and @career.is_member_on(earlier)
        and declared <= earlier
        and exposure.taken_on <= earlier
    })
}

pub spec fn Applicant.may_use_stack(self, stack: Stack, day: Int) -> Bool {
  every ingredient in stack.ingredients.value { @may_use(ingredient.exposure, day) }
}

// The policy for one applicant as of today, reduced to two dates so that it's quick to apply.
pub type Rights {
  pub readonly applicant: Applicant,
  pub readonly today: Day,
  departure: Int?,
  pub readonly next_member_day: Day?,
}
  claim @departure == @applicant.career.departure(@today)
  claim @next_member_day == @applicant.career.next_member_day(@today)

pub fn Rights.new(take applicant: Applicant, today: Day) -> Rights {
  claim result.applicant == applicant and result.today == today

  departure = applicant.career.departure(today)
  next_member_day = applicant.career.next_member_day(today)
  Rights { applicant, today, departure, next_member_day }
}

// Returns the first day on which the exposure may be used, which is today if it's available now.
pub fn Rights.exposure_opens(self, exposure: Exposure) -> Day {
  claim @today <= result and @applicant.may_use(exposure, result)
  claim every day in @today..result { not @applicant.may_use(exposure, day) }

  // Nobody waits longer than the public does.
  claim result <= max(@today, exposure.public_on)

  if exposure.public_on <= @today or @keeps(exposure) { return @today }
  as_member = if exposure.taken_on <= @today {
    @next_member_day
  } else {
    @applicant.career.next_member_day(exposure.taken_on)
  }

  if as_member is some(day) { min(day, exposure.public_on) } else { exposure.public_on }
}

// Whether the applicant is a leaver, who left after both the declaration and the exposure. It's
// `Career.left_after` for each of those, with the departure worked out once.
fn Rights.keeps(self, exposure: Exposure) -> Bool {
  @departure is some(left)
    and @applicant.declared_on is some(declared)
    and declared < left
    and exposure.taken_on < left
}

// Returns the first day on which all of the stack's exposures may be used.
pub fn Rights.stack_opens(self, stack: Stack) -> Day {
  claim @today <= result and @applicant.may_use_stack(stack, result)
  claim every day in @today..result { not @applicant.may_use_stack(stack, day) }

  // The stack can't open before its newest exposure is taken, so the search starts there.
  newest = stack.ingredients.value.map(each => each.exposure.taken_on).max() else @today
  if newest <= @today {
    @last_to_open(stack)
  } else {
    Rights(@applicant, newest).last_to_open(stack)
  }
}

fn Rights.last_to_open(self, stack: Stack) -> Day {
  proved require every each in stack.ingredients.value { each.exposure.taken_on <= @today }
  claim @today <= result and @applicant.may_use_stack(stack, result)
  claim every day in @today..result { not @applicant.may_use_stack(stack, day) }

  // An exposure only closes again when its user leaves, and by then they could use the whole stack.
  stack.ingredients.value.map(each => @exposure_opens(each.exposure)).max() else @today
}

// Whether the applicant has had no place from the day `left` through today.
pub spec fn Rights.has_been_gone_since(self, left: Int) -> Bool {
  left <= @today and every day in left..=@today { not @applicant.career.is_member_on(day) }
}

// The harm that must never happen, stated without the policy.
pub proof fn leaver_gains_nothing(rights: Rights, left: Int, exposure: Exposure) {
  require rights.has_been_gone_since(left), rights.today < exposure.public_on

  claim if exposure.taken_on >= left { rights.exposure_opens(exposure) > rights.today }
  claim if not (rights.applicant.declared_on is some(declared) and declared < left) {
    rights.exposure_opens(exposure) > rights.today
  }
}

// This holds even if `today` is behind the catalog's dates.
pub proof fn no_early_use_without_a_place(applicant: Applicant, exposure: Exposure, today: Int) {
  require every day in exposure.taken_on..exposure.public_on {
    not applicant.career.is_member_on(day)
  }

  claim applicant.may_use(exposure, today) == (exposure.public_on <= today)
}

pub proof fn leaver_keeps_older_exposures(rights: Rights, left: Int, exposure: Exposure) {
  require left <= rights.today, rights.applicant.career.is_member_on(left - 1)
  require rights.applicant.declared_on is some(declared) and declared < left
  require exposure.taken_on < left

  claim rights.exposure_opens(exposure) == rights.today
}
