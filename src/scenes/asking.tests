// Whose rights an answer is about, and which queries are refused.
import server/scenarios { Reply, day, move_clock }
import ./steps {
  Person, best_stack, date, declare, expect_bad_field, expect_refusal, move, offer, public_only,
  record, with_admin_as_member, with_survey,
}

with scenarios

const exposure_list = "/tiles/t1/exposures"
const lists: List<Text> = [exposure_list, "/tiles/t1/stacks"]
const paths: List<Text> = [best_stack, "/stacks/b", "/exposures/e2"] + lists

fn expect_unknown(reply: Reply, name: Str) {
  expect_refusal(reply, 400, "unknown_name")
  expect_bad_field(reply, name)
}

fn expect_person_needed(reply: Reply) {
  expect_refusal(reply, 400, "bad_request")
  expect_bad_field(reply, "person")
}

test "an administrator who misspells `person` or leaves it out is refused" {
  with_admin_as_member((admin, _, bo) => {
    for path in paths {
      expect_unknown(admin.get("{path}?person_id={bo.id}"), "person_id")
      for query in ["", "?project=lensing"] { expect_person_needed(admin.get("{path}{query}")) }
    }
  })
}

test "an answer is about the person who's named, or else the astronomer who asks" {
  with_admin_as_member((admin, ann, bo) => {
    for_bo = admin.get("{best_stack}?person={bo.id}")
    expect for_bo.text_at("stack.id") == "a" and for_bo.text_at("better.id") == "b"
    expect admin.get("{best_stack}?person={admin.id}").text_at("stack.id") == "b"
    expect ann.get(best_stack).text_at("stack.id") == "b"
  })
}

test "an astronomer's unknown names are refused too, and only the lists have pages" {
  with_admin_as_member((_, ann, bo) => {
    expect_unknown(ann.get("{best_stack}?projct=lensing"), "projct")
    expect_unknown(ann.get("{best_stack}?Person={bo.id}"), "Person")
    for path in paths.filter(path => not lists.has(path)) {
      for name in ["limit", "from"] { expect_unknown(ann.get("{path}?{name}=1"), name) }
    }

    first = ann.get("{exposure_list}?project=lensing&limit=1")
    expect first.int_at("items.size") == 1 and first.text_at("items.0.id") == "e1"
    rest = ann.get("{exposure_list}?project=lensing&limit=1&from={first.text_at("next")}")
    expect rest.int_at("items.size") == 1 and rest.text_at("items.0.id") == "e2"
  })
}

test "an empty project is refused" {
  with_admin_as_member((_, ann, _) => {
    for path in paths { expect_bad_field(ann.get("{path}?project="), "project") }
  })
}

test "a name is read as the server reads it, however it's written" {
  with_admin_as_member((admin, _, bo) => {
    for query in ["%70erson={bo.id}", "&person={bo.id}&"] {
      expect admin.get("{best_stack}?{query}").text_at("stack.id") == "a"
    }

    for (query, name) in [("=x", ""), ("x", "x"), ("person+=x", "person "), ("?from=x", "?from")] {
      expect_unknown(admin.get("{exposure_list}?{query}"), name)
    }

    expect admin.get("{best_stack}?person").status() == 404
    expect_person_needed(admin.get("{best_stack}?project=lensing;person={bo.id}"))
    expect_person_needed(admin.get("{best_stack}?person={bo.id}&person={admin.id}"))
  })
}

data Cast { admin: Person, ann: Person, bo: Person }
type Who = admin | ann | bo
type Value = left_out | good | bad
type PathIndex = Int where 0 <= it < 5

// A name that's one slip away from a known one, or else any text at all.
type Stray = upper_case(Known) | prefixed(Text, Known) | suffixed(Known, Text) | other(Text)
type Known = person | project | limit | from

fn Stray.name(self) -> Text {
  match self {
    :upper_case(known) => known.name.upper_ascii()
    :prefixed(text, known) => "{text}{known.name}"
    :suffixed(known, text) => "{known.name}{text}"
    :other(text) => text
  }
}

data Question {
  path: PathIndex,
  caller: Who,
  person: Who?,
  project: Value,
  limit: Value,
  stray: Stray?,
  is_reversed: Bool,
}

fn Question.fields(self, cast: Cast) -> List<(Text, Text)> {
  var fields = List<(Text, Text)>()
  if @person is some(who) { fields.push(("person", person_of(cast, who).id)) }
  if @project != :left_out {
    fields.push(("project", if @project == :good { "p" } else { ".." }))
  }

  if @limit != :left_out {
    fields.push(("limit", if @limit == :good { "9" } else { "0" }))
  }

  if @stray?.name() is some(name) and not Known.all.any(known => known.name == name) {
    fields.push((name, cast.bo.id))
  }

  if @is_reversed { fields.reverse() }
  fields
}

fn person_of(cast: Cast, who: Who) -> Person {
  match who {
    :admin => cast.admin
    :ann => cast.ann
    :bo => cast.bo
  }
}

fn check_answer(cast: Cast, question: Question) {
  (path, fields) = (paths[question.path], question.fields(cast))
  query = fields.map(((name, value)) => "{name.percent_encode()}={value}").join("&")
  reply = person_of(cast, question.caller).get("{path}?{query}")
  about = question.person else question.caller
  unknown = fields.first_where(((name, _)) => {
    not (name is "person" | "project" or (name == "limit" and lists.has(path)))
  })

  if unknown is some((name, _)) {
    expect_unknown(reply, name)
  } else if question.caller == :admin and question.person is none {
    expect_person_needed(reply)
  } else if question.project == :bad or question.limit == :bad {
    expect reply.status() == 400
    expect fields.any(field => field.0 == reply.text_at("field") and field.1 is ".." | "0")
  } else if question.caller != :admin and about != question.caller {
    expect reply.status() == 404
  } else {
    // Only Bo has to wait for anything.
    expect reply.status() == 200
    expect reply.contains("\"opens_on\":\"{date(355)}\"") == (about == :bo)
  }
}

test "any query is refused for its first fault, or answered for the right person" (
  questions: List<Question>,
) {
  with_admin_as_member((admin, ann, bo) => {
    for question in questions { check_answer(Cast { admin, ann, bo }, question) }
  })
}

test "a project's name is case-sensitive, and a + in it has to be escaped" {
  with_survey((admin, ann, _) => {
    expect declare(ann, "g+r").status() == 201
    record(admin, [move(ann, none, date(2))])
    move_clock(day * 2)
    expect offer(ann, "g%2Br") == "b" and offer(ann, "G%2Br") == public_only
    expect_bad_field(ann.get("{best_stack}?project=g+r"), "project")

    // The routes that aren't about rights skip an unknown name.
    expect ann.get("/notices?projct=x").body == `{"items":[],"next":null}`
    expect ann.get("/people/{ann.id}/projects?projct=x").int_at("items.size") == 3
  })
}
