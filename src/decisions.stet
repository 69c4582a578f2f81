// The routes that say what an astronomer may use today, and when the rest opens.
import error
import format { Flat }
import json { Json }
import time { Date }
import server/http { Request }
import server/verbs { Verbs }
import ./access { Asker, QueryNames }
import ./career { Day, day_of }
import ./name { Name }
import ./paging { Page, Wanted }
import ./rights { Rights }
import ./sky { Exposure, Stack }
import ./state { admin_role, database, State, Withdrawal }

pub fn add_routes(edit router: http.Router<Text>) {
  router.read("GET /exposures/:id", show_exposure)
  router.read("GET /tiles/:tile/exposures", list_exposures)
  router.read("GET /stacks/:id", show_stack)
  router.read("GET /tiles/:tile/stacks", list_stacks)
  router.read("GET /tiles/:tile/best-stack", best_stack)
}

// An empty `project` is refused, and isn't taken for none.
data Purpose { project: Name? = none }
Purpose is http.Query { null_is_none = false }

type Unpaged {}
Unpaged is QueryNames { names = ["person", "project"] }

type Paged {}
Paged is QueryNames { names = ["person", "project", "limit", "from"] }

// Reads the person's rights and the catalog at one moment, for `answer`.
fn decide<Q, T: Owned + Copy>(
  asker: Asker<Q>,
  request: Request,
  purpose: Purpose,
  answer: pure fn(State, Rights) -> T fails error.Error,
) -> T {
  // The rights are those that were asked about, and an astronomer can only ask about their own.
  claim before State.rights(_, id, project, _) {
    id == (asker.person else asker.caller.id)
      and project == purpose.project
      and (id == asker.caller.id or asker.caller.role >= admin_role)
  }

  // The harm that must never happen: an administrator is told about someone whom they didn't name.
  claim before State.rights(_, id, _, _) { asker.caller.role < admin_role or asker.person == id }

  person = access.subject(asker.caller, asker.person else asker.caller.id)
  today = day_of(Clock.now())
  database.read(request, state => answer(state, state.rights(person.id, purpose.project, today)))
}

pub data WithdrawalView { on: Date, reason: Text }

fn withdrawal_view(withdrawal: Withdrawal?) -> WithdrawalView? {
  claim result?.on.day_number() == withdrawal?.on and result?.reason == withdrawal?.reason

  withdrawal.map(own => WithdrawalView { on: Date.from_day_number(own.on), reason: own.reason })
}

// A reply's `available` and `opens_on`, given the first day on which something may be used, if
// there is one. The date is null for what's available today, and for what's withdrawn or blocked.
fn availability(opens: Day?, today: Day) -> (Bool, Date?) {
  if opens == today { (true, none) } else { (false, opens.map(on => Date.from_day_number(on))) }
}

pub data ExposureView {
  id: Text,
  tile: Text,
  taken_on: Date,
  public_on: Date,
  seconds: Int,
  available: Bool,
  opens_on: Date?,
  withdrawn: WithdrawalView?,
}

ExposureView is Json { writes_null = true }

// Whether the view has the exposure's own facts, and the first day on which it may be used. A
// withdrawn exposure has no such day.
spec fn ExposureView.is_true(self, state: State, rights: Rights, exposure: Exposure) -> Bool {
  opens = @opens_on?.day_number() else rights.today
  withdrawal = state.withdrawal(:exposure, @tile, @id)
  @taken_on.day_number() == exposure.taken_on
    and @public_on.day_number() == exposure.public_on
    and @seconds == exposure.seconds
    and @withdrawn == withdrawal_view(withdrawal)
    and if withdrawal is not none {
      not @available and @opens_on is none
    } else {
      @available == rights.applicant.may_use(exposure, rights.today)
        and @available == (@opens_on is none)
        and rights.today <= opens
        and rights.applicant.may_use(exposure, opens)
        and every day in rights.today..opens { not rights.applicant.may_use(exposure, day) }
    }
}

fn exposure_view(
  state: State,
  rights: Rights,
  id: Str,
  tile: Str,
  exposure: Exposure,
) -> ExposureView {
  claim result.id == id and result.tile == tile and result.is_true(state, rights, exposure)

  withdrawal = state.withdrawal(:exposure, tile, id)
  opens: Day? = if withdrawal is none { rights.exposure_opens(exposure) } else { none }
  (available, opens_on) = availability(opens, rights.today)
  ExposureView {
    id,
    tile,
    taken_on: Date.from_day_number(exposure.taken_on),
    public_on: Date.from_day_number(exposure.public_on),
    seconds: exposure.seconds,
    available,
    opens_on,
    withdrawn: withdrawal_view(withdrawal),
  }
}

fn show_exposure(
  asker: Asker<Unpaged>,
  request: Request,
  id: Name,
  purpose: Purpose,
) -> ExposureView {
  decide(asker, request, purpose, (state, rights) => find_exposure(state, rights, id))
}

pub fn find_exposure(state: State, rights: Rights, id: Str) -> ExposureView {
  claim if state.exposures.row(id) is some(entry) {
    succeeds
      and result.id == id
      and result.tile == entry.tile
      and result.is_true(state, rights, entry.exposure)
  } else {
    fails
  }

  entry = error.found(state.exposures.get(id))
  exposure_view(state, rights, id, entry.tile, entry.exposure)
}

fn list_exposures(
  asker: Asker<Paged>,
  request: Request,
  tile: Name,
  purpose: Purpose,
  wanted: Wanted,
) -> Page<ExposureView> {
  decide(asker, request, purpose, (state, rights) => exposure_page(state, rights, tile, wanted))
}

pub fn exposure_page(
  state: State,
  rights: Rights,
  tile: Str,
  wanted: Wanted,
) -> Page<ExposureView> {
  claim every item in result.items {
    state.exposures.row(item.id) is some(entry)
      and item.tile == entry.tile
      and item.is_true(state, rights, entry.exposure)
  }

  rows = state.exposures.all_with_key(it => it.tile, tile)
  page = rows.page(wanted.from, wanted.limit, (id, entry) => {
    exposure_view(state, rights, id, tile, entry.exposure)
  })

  Page { items: page.items, next: page.next }
}

pub data StackSummary {
  id: Text,
  tile: Text,
  seconds: Int,
  available: Bool,
  opens_on: Date?,
  withdrawn: WithdrawalView?,
  blocked: Bool,
}

pub data StackView { summary: Flat<StackSummary>, exposures: List<ExposureView> }
StackSummary is Json { writes_null = true }
StackView is Json { writes_null = true }

// Whether the summary has the stack's own facts, and the first day on which it may be used. A
// blocked stack has no such day.
spec fn StackSummary.is_true(self, state: State, rights: Rights, stack: Stack) -> Bool {
  @tile == stack.tile
    and @seconds == stack.ingredients.value.map(each => each.exposure.seconds).sum()
    and @blocked == state.is_blocked(@tile, @id)
    and @withdrawn == withdrawal_view(state.withdrawal(:stack, @tile, @id))
    and @available == (not @blocked and rights.applicant.may_use_stack(stack, rights.today))
    and (@opens_on is none) == (@available or @blocked)
    and if @opens_on?.day_number() is some(first) {
      rights.today < first
        and rights.applicant.may_use_stack(stack, first)
        and every day in rights.today..first { not rights.applicant.may_use_stack(stack, day) }
    } else {
      true
    }
}

fn stack_summary(state: State, rights: Rights, id: Str, stack: Stack) -> StackSummary {
  claim result.id == id and result.is_true(state, rights, stack)

  blocked = state.is_blocked(stack.tile, id)
  opens: Day? = if blocked { none } else { rights.stack_opens(stack) }
  (available, opens_on) = availability(opens, rights.today)
  StackSummary {
    id,
    tile: stack.tile,
    seconds: stack.depth(),
    available,
    opens_on,
    withdrawn: withdrawal_view(state.withdrawal(:stack, stack.tile, id)),
    blocked,
  }
}

fn stack_view(state: State, rights: Rights, id: Str, stack: Stack) -> StackView {
  claim result.summary.value.id == id and result.summary.value.is_true(state, rights, stack)
  claim result.exposures.size == stack.ingredients.value.size
    and every at, each in stack.ingredients.value {
      result.exposures[at].id == each.id
        and result.exposures[at].tile == stack.tile
        and result.exposures[at].is_true(state, rights, each.exposure)
    }

  StackView {
    summary: Flat(stack_summary(state, rights, id, stack)),
    exposures: stack.ingredients.value.map(
      each => exposure_view(state, rights, each.id, stack.tile, each.exposure)
    ),
  }
}

fn show_stack(asker: Asker<Unpaged>, request: Request, id: Name, purpose: Purpose) -> StackView {
  decide(asker, request, purpose, (state, rights) => find_stack(state, rights, id))
}

pub fn find_stack(state: State, rights: Rights, id: Str) -> StackView {
  claim if state.stacks.row(id) is some(stack) {
    succeeds and result == stack_view(state, rights, id, stack)
  } else {
    fails
  }

  // The harm that must never happen: a stack is said to open, now or later, beside an exposure of
  // its own that's shown as withdrawn.
  claim if succeeds
      and state.knows_spoiled()
      and result.exposures.any(each => each.withdrawn is not none) {
    not result.summary.value.available and result.summary.value.opens_on is none
  }

  stack_view(state, rights, id, error.found(state.stacks.get(id)))
}

fn list_stacks(
  asker: Asker<Paged>,
  request: Request,
  tile: Name,
  purpose: Purpose,
  wanted: Wanted,
) -> Page<StackSummary> {
  decide(asker, request, purpose, (state, rights) => stack_page(state, rights, tile, wanted))
}

pub fn stack_page(state: State, rights: Rights, tile: Str, wanted: Wanted) -> Page<StackSummary> {
  claim every item in result.items {
    state.stacks.row(item.id) is some(stack) and item.is_true(state, rights, stack)
  }

  // Unlike `exposure_page`, this pages just the ids. With `stack_summary` in the closure, the claim
  // isn't proved, as the prover can't rule out an overflow in a stack's depth. And `page` calls its
  // closure for one row past the end, which would be costly for a deep stack.
  rows = state.stacks.all_with_key(it => it.tile, tile)
  page = rows.page(wanted.from, wanted.limit, (id, _) => copy id)
  items = page.items.map(id => {
    stack_summary(state, rights, id, state.stacks.get(id) else panic("it was just listed"))
  })

  Page { items, next: page.next }
}

pub data BestView { id: Text, seconds: Int }
pub data BetterView { id: Text, seconds: Int, opens_on: Date }
pub data ChoiceView { today: Date, stack: BestView?, better: BetterView? }
ChoiceView is Json { writes_null = true }

// Whether `stack` is deeper than the one that's offered for today. Any stack is better than none.
spec fn ChoiceView.is_beaten_by(self, stack: Stack) -> Bool {
  if @stack is some(offered) { stack.depth() > offered.seconds } else { true }
}

pub fn choice_view(state: State, rights: Rights, tile: Str) -> ChoiceView {
  claim result.today.day_number() == rights.today

  // Each stack that's named is the tile's, is unblocked, has that depth, and may be used on its
  // day.
  claim if result.stack is some(offered) {
    state.stacks.row(offered.id) is some(stack)
      and stack.tile == tile
      and not state.is_blocked(tile, offered.id)
      and offered.seconds == stack.depth()
      and rights.applicant.may_use_stack(stack, rights.today)
  }

  claim if result.better is some(better) {
    state.stacks.row(better.id) is some(stack)
      and stack.tile == tile
      and not state.is_blocked(tile, better.id)
      and better.seconds == stack.depth()
      and result.is_beaten_by(stack)
      and better.opens_on.day_number() > rights.today
      and rights.applicant.may_use_stack(stack, better.opens_on.day_number())
  }

  // No deeper, unblocked stack may be used today or before the better one's day, when that's the
  // deepest.
  claim every id: Text {
    if state.stacks.row(id) is some(stack)
        and stack.tile == tile
        and not state.is_blocked(tile, id)
        and result.is_beaten_by(stack) {
      result.better is some(better)
        and (every day in rights.today..better.opens_on.day_number() {
          not rights.applicant.may_use_stack(stack, day)
        })
        and (stack.depth() <= better.seconds
          or not rights.applicant.may_use_stack(stack, better.opens_on.day_number()))
    }
  }

  // The harm that must never happen, stated of what's sent and without the policy: someone who has
  // left is offered a private exposure from after they left, or for a project from after they left.
  claim if result.stack is some(offered) {
    state.stacks.row(offered.id) is some(stack) and every left: Int {
      if rights.has_been_gone_since(left) {
        every each in stack.ingredients.value {
          each.exposure.public_on <= rights.today
            or (each.exposure.taken_on < left
              and rights.applicant.declared_on is some(declared)
              and declared < left)
        }
      }
    }
  }

  // Nor is a stack named, for today or for later, if it or any exposure in it is withdrawn.
  claim every id: Text {
    if state.knows_spoiled() and (result.stack?.id == id or result.better?.id == id) {
      state.stacks.row(id) is some(stack)
        and state.withdrawal(:stack, tile, id) is none
        and every each in stack.ingredients.value {
          state.withdrawal(:exposure, tile, each.id) is none
        }
    }
  }

  choice = state.choose(rights, tile)
  ChoiceView {
    today: Date.from_day_number(rights.today),
    stack: choice.best.map(best => BestView { id: best.id, seconds: best.depth }),
    better: choice.better.map(better => BetterView {
      id: better.id,
      seconds: better.depth,
      opens_on: Date.from_day_number(better.opens_on),
    }),
  }
}

fn best_stack(asker: Asker<Unpaged>, request: Request, tile: Name, purpose: Purpose) -> ChoiceView {
  decide(asker, request, purpose, (state, rights) => choice_view(state, rights, tile))
}
