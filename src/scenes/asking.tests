// Whose rights an answer is about, and which queries are refused.
import server/scenarios { Reply }
import ./steps { with_two_stacks }

with scenarios

const best_stack = "/tiles/t1/best-stack"
const exposure_list = "/tiles/t1/exposures"
const paths: List<Text> = [best_stack, "/stacks/deep", "/exposures/e2", exposure_list]

fn expect_unknown(reply: Reply, name: Str) {
  expect reply.status() == 400
  expect reply.text_at("error") == "unknown_name" and reply.text_at("field") == name
}

fn expect_person_needed(reply: Reply) {
  expect reply.status() == 400
  expect reply.text_at("error") == "bad_request" and reply.text_at("field") == "person"
}

test "an administrator who misspells `person` or leaves it out is refused" {
  with_two_stacks(cast => {
    for path in paths {
      expect_unknown(cast.admin.client.get("{path}?person_id={cast.bo.id}"), "person_id")
      for query in ["", "?project=lensing"] {
        expect_person_needed(cast.admin.client.get("{path}{query}"))
      }
    }
  })
}

test "an answer is about the person who's named, or else the astronomer who asks" {
  with_two_stacks(cast => {
    for_bo = cast.admin.client.get("{best_stack}?person={cast.bo.id}")
    expect for_bo.text_at("stack.id") == "shallow" and for_bo.text_at("better.id") == "deep"
    expect cast.admin.client.get("{best_stack}?person={cast.admin.id}").text_at("stack.id")
      == "deep"
    expect cast.ann.client.get(best_stack).text_at("stack.id") == "deep"
  })
}

test "an astronomer's unknown names are refused too, and only the list has pages" {
  with_two_stacks(cast => {
    ann = cast.ann.client
    expect_unknown(ann.get("{best_stack}?projct=lensing"), "projct")
    expect_unknown(ann.get("{best_stack}?Person={cast.bo.id}"), "Person")
    expect_unknown(ann.get("{best_stack}?limit=1"), "limit")

    first = ann.get("{exposure_list}?project=lensing&limit=1")
    expect first.int_at("items.size") == 1 and first.text_at("items.0.id") == "e1"
    rest = ann.get("{exposure_list}?project=lensing&limit=1&from={first.text_at("next")}")
    expect rest.int_at("items.size") == 1 and rest.text_at("items.0.id") == "e2"
  })
}
