// Recording moves, putting them in order, and canceling or postponing them.
import json
import server/scenarios { Reply, day, move_clock }
import ./steps {
  Person, add_stack, date, expect_bad_field, expect_refusal, exposure, log_in, move, observe, offer,
  post_moves, public_only, record, rename, set_places, sign_up, with_server, with_survey,
  with_two_places,
}

with scenarios

// The person arrives at the institution and leaves it in turn, on just these days.
fn expect_moves(person: Person, days: [Int], institution: Str = "kavli") {
  var moves = List<Text>()
  for at, on in days {
    to: Text = if at % 2 == 0 { json.quote(institution) } else { "null" }
    moves.push("\{\"on\":\"{date(on)}\",\"to\":{to}}")
  }

  expect person.get("/people/{person.id}").json_at("moves") == "[{moves.join(",")}]"
}

fn expect_goes_nowhere(reply: Reply, person: Person, on: Int) {
  expect_refusal(reply, 409, "no_change")
  expect reply.text_at("person") == person.id and reply.text_at("on") == date(on)
}

test "a transfer isn't a departure" {
  with_survey((admin, ann, bo) => {
    expect set_places(admin, "leiden", 1).status() == 200
    record(admin, [move(ann, "leiden", date(2))])
    move_clock(day * 3)
    observe(admin, [exposure("e3", date(3), 10)])
    expect add_stack(admin, "c", ["e1", "e2", "e3"]).status() == 204
    expect offer(ann) == "c" and offer(bo) == public_only
    renamed = rename(ann, "lensnig", "lensing")
    expect renamed.status() == 200 and renamed.text_at("declared_on") == date(0)
  })
}

test "a bad move is refused, and its field is named" {
  with_two_places((admin, _, bo) => {
    (body, field) = each(
      (move(Person { ..bo, id: "nobody" }, "leiden", date(0)), "person"),
      (move(bo, "nowhere", date(0)), "to"),
      ("\{\"person\":\"{bo.id}\"}", "to"),
      (move(bo, "leiden", date(-1)), "on"),
      (move(bo, "leiden", "2027-02-30"), "on"),
    )
    expect_bad_field(post_moves(admin, [body]), "moves[0].{field}")
  })
}

test "a backdated move to an institution is refused, even if the person was there anyway" {
  with_survey((admin, ann, _) => {
    move_clock(day * 3)
    refused = post_moves(admin, [move(ann, "kavli", date(1), replace: each(true, false))])
    expect_bad_field(refused, "moves[0].on")
  })
}

test "a refused request makes none of its moves" {
  with_two_places((admin, ann, bo) => {
    both = [move(bo, "leiden", date(0)), move(ann, "leiden", date(31))]
    expect post_moves(admin, both).status() == 409
    expect_moves(bo, [])
    expect_moves(ann, [0])
  })
}

test "a departure that's sent before its arrival is refused, so that it isn't lost" {
  with_two_places((admin, _, bo) => {
    arrival = move(bo, "leiden", date(0))
    departure = move(bo, none, date(92), replace: each(false, true))
    moves: List<Text> = each([departure, arrival], [departure])
    expect_goes_nowhere(post_moves(admin, moves), bo, 92)
    expect_moves(bo, [])

    record(admin, [arrival, departure])
    expect_moves(bo, [0, 92], "leiden")
  })
}

test "a return that's sent before its departure is refused, so that it isn't lost" {
  with_two_places((admin, ann, _) => {
    (departure, comeback) = (move(ann, none, date(92)), move(ann, "kavli", date(184)))
    expect_refusal(post_moves(admin, [comeback, departure]), 409, "no_change")

    record(admin, [departure, comeback])
    expect ann.get("/people/{ann.id}").text_at("moves.2.on") == date(184)
  })
}

test "a departure that's dated before its arrival is refused, and its request saves nothing" {
  with_survey((admin, ann, bo) => {
    move_clock(day * 4)
    moves = [move(bo, "kavli", date(4)), move(ann, none, date(-361), replace: true)]
    expect_goes_nowhere(post_moves(admin, moves), ann, -361)
    expect_moves(bo, [])
    expect_moves(ann, [0])
    expect offer(ann) == "b"

    record(admin, [move(ann, none, date(0), replace: true)])
    expect_moves(ann, [])
  })
}

test "each move of a request is judged by the record that the moves before it have left" {
  with_survey((admin, _, bo) => {
    (arrival, cancellation) = (move(bo, "kavli", date(50)), move(bo, none, date(50), replace: true))
    record(admin, [arrival, cancellation])
    expect_moves(bo, [])

    // The cancellation drops his departure, so there's then nothing on its day to cancel.
    record(admin, [arrival, move(bo, none, date(780))])
    refused = post_moves(admin, [cancellation, move(bo, none, date(780), replace: true)])
    expect_goes_nowhere(refused, bo, 780)
    expect_moves(bo, [50, 780])
  })
}

test "a planned move is only replaced on request" {
  with_two_places((admin, ann, _) => {
    record(admin, [move(ann, none, date(92))])
    for on in [date(31), date(92)] {
      expect_refusal(post_moves(admin, [move(ann, "leiden", on)]), 409, "later_move")
    }

    record(admin, [move(ann, "kavli", date(92), replace: true)])
    expect_moves(ann, [0])
  })
}

test "a move that would drop plans unasked is told the day of the last one" {
  with_survey((admin, ann, _) => {
    move_clock(day * 3)
    record(admin, [move(ann, none, date(10)), move(ann, "kavli", date(100))])
    refused = post_moves(admin, [move(ann, none, date(5))])
    expect_refusal(refused, 409, "later_move")
    expect refused.text_at("person") == ann.id and refused.text_at("on") == date(100)
  })
}

test "an arrival is postponed by canceling it on its own day, and not by sending it again" {
  with_survey((admin, _, bo) => {
    departure = move(bo, none, date(780))
    record(admin, [move(bo, "kavli", date(50)), departure])
    again = move(bo, "kavli", date(140), replace: each(true, false))
    expect_goes_nowhere(post_moves(admin, [again]), bo, 140)
    expect_moves(bo, [50, 780])

    cancellation = move(bo, none, date(50), replace: true)
    record(admin, [cancellation, move(bo, "kavli", date(140)), departure])
    expect_moves(bo, [140, 780])
    expect offer(bo) == "a, then b on {date(140)}"
  })
}

test "a plan is canceled on its own day or today, and not by a later departure" {
  with_survey((admin, ann, _) => {
    record(admin, [move(ann, none, date(10)), move(ann, "kavli", date(100))])
    move_clock(day)
    expect_goes_nowhere(post_moves(admin, [move(ann, none, date(20), replace: true)]), ann, 20)
    expect_moves(ann, [0, 10, 100])

    record(admin, [move(ann, none, date(100), replace: true)])
    expect_moves(ann, [0, 10])
    expect_refusal(post_moves(admin, [move(ann, "kavli", none)]), 409, "later_move")
    record(admin, [move(ann, "kavli", none, replace: true)])
    expect_moves(ann, [0])
  })
}

test "a past departure can be made earlier, but not later" {
  with_two_places((admin, ann, _) => {
    move_clock(day * 9)
    record(admin, [move(ann, none, date(4))])
    expect post_moves(admin, [move(ann, "kavli", date(4), replace: true)]).status() == 400
    later = post_moves(admin, [move(ann, none, date(7), replace: true)])
    expect_refusal(later, 409, "no_change")
    expect admin.get("/people/{ann.id}").text_at("moves.1.on") == date(4)
    record(admin, [move(ann, none, date(2), replace: true)])
    expect admin.get("/people/{ann.id}").text_at("moves.1.on") == date(2)
  })
}

// Each run has a different fault: a crash, a power loss, a full disk or a failed sync.
test "whatever fails, a handover is saved whole or not at all, and can be sent again" {
  with_server(() => {
    (admin, ann, bo) = (log_in("admin"), sign_up("ann"), sign_up("bo"))
    expect set_places(admin, "kavli", 1).status() == 200
    record(admin, [move(ann, "kavli", date(0))])
    sender = admin.with_idempotency_key("handover")
    handover = [move(bo, "kavli", date(92)), move(ann, none, date(92))]
    reply = simulate(() => post_moves(sender, handover))

    has_left = admin.get("/people/{ann.id}").contains(date(92))
    expect admin.get("/people/{bo.id}").contains(date(92)) == has_left
    if reply.end is :status(204) { expect has_left }

    record(sender, handover)
    expect admin.get("/people/{ann.id}").int_at("moves.size") == 2
    expect admin.get("/people/{bo.id}").int_at("moves.size") == 1
  })
}
