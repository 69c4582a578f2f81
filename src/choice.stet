// Choosing among a tile's stacks.
import ./career { Day }
import ./rights { Rights }
import ./sky { Stack }

// A stack, with its depth and the first day on which the applicant may use it.
pub data Offer { id: Text, stack: Stack, depth: Int, opens_on: Day }

// `best` is the deepest stack that's available today. `better` is the deeper one that opens first.
pub data Choice { best: Offer?, better: Offer? }

// Whether `stack` is deeper than `offer`. Any stack is better than none.
pub spec fn beats(stack: Stack, offer: Offer?) -> Bool {
  if offer is some(offered) { stack.depth() > offered.depth } else { true }
}

// Whether the offer is truthful about its stack.
pub spec fn Offer.is_true(self, rights: Rights) -> Bool {
  @depth == @stack.depth() and rights.applicant.may_use_stack(@stack, @opens_on)
}

// Whether `stack` shows no fault in the choice, by being deeper or by opening sooner.
pub spec fn Choice.stands_against(self, stack: Stack, rights: Rights) -> Bool {
  if not beats(stack, @best) { return true }
  @better is some(better)
    and (every day in rights.today..better.opens_on {
      not rights.applicant.may_use_stack(stack, day)
    })
    and not (rights.applicant.may_use_stack(stack, better.opens_on) and beats(stack, @better))
}

// Of stacks that tie, the earliest in the list is chosen.
pub fn choose(rights: Rights, stacks: [(Text, Stack)]) -> Choice {
  claim if result.best is some(best) {
    stacks.has((best.id, best.stack)) and best.is_true(rights) and best.opens_on == rights.today
  }

  claim if result.better is some(better) {
    stacks.has((better.id, better.stack))
      and better.is_true(rights)
      and better.opens_on > rights.today
      and beats(better.stack, result.best)
  }

  claim every (_, stack) in stacks { result.stands_against(stack, rights) }

  offers = stacks.map(((id, stack)) => {
    Offer { id, stack, depth: stack.depth(), opens_on: rights.stack_opens(stack) }
  })

  best = deepest_opening_on(offers, rights.today)
  deeper =
    offers.filter(offer => if best is some(chosen) { offer.depth > chosen.depth } else { true })
  soonest = deeper.map(offer => offer.opens_on).min() else return Choice { best, better: none }
  Choice { best, better: deepest_opening_on(deeper, soonest) }
}

fn deepest_opening_on(offers: [Offer], day: Day) -> Offer? {
  offers.filter(offer => offer.opens_on == day).max_by(offer => offer.depth)
}
