import ./career { Career, Move }
import ./rights { Applicant }
import ./sky { Exposure, Ingredient, Seconds }

// Stacks of one exposure each, given as (id, depth, the day that it's public).
fn stacks_of(rows: [(Str, Seconds, Day)]) -> List<(Text, Stack)> {
  rows.map(((id, seconds, public_on)) => {
    ingredient = Ingredient { id, exposure: Exposure { taken_on: 0, public_on, seconds } }
    (copy id, Stack { tile: "t", ingredients: Frozen.of([ingredient]) })
  })
}

// What someone is told on day 10.
fn answer(rows: [(Str, Seconds, Day)], take career: Career = Career {}) -> Text {
  choice = choose(Rights(Applicant { career, declared_on: none }, 10), stacks_of(rows))
  later = if choice.better is some(better) { ", then {better.id} on {better.opens_on}" } else { "" }
  "{choice.best?.id else "nothing"}{later}"
}

test "a tile may have no stack, or none that's open yet" {
  expect answer([]) == "nothing"
  expect answer([("a", 30, 11)]) == "nothing, then a on 11"
}

test "a stack that's no deeper isn't better, however soon it opens" {
  expect answer([("a", 30, 11), ("b", 60, 10), ("c", 60, 12)]) == "b"
}

test "the better stack is the first to open, and the deepest of those that open that day" {
  expect answer([("d", 99, 30), ("b", 40, 20), ("c", 50, 20), ("a", 30, 5)]) == "a, then c on 20"
}

test "a tie goes to the earlier stack" {
  expect answer([("a", 30, 9), ("b", 30, 5), ("c", 40, 20), ("d", 40, 20)]) == "a, then c on 20"
}

test "a planned arrival opens the deepest stack of all" {
  joining = Career {}.after(Move { on: 15, to: "kavli" })
  expect answer([("a", 30, 5), ("b", 40, 20), ("c", 99, 30)], joining) == "a, then c on 15"
}
