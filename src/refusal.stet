// Refusals that tell the caller which institution, day, exposure or name is at fault.
import error
import json
import server/http { Request, Response }

// `details` become fields of the response. They aren't logged.
pub fn conflict(code: error.Sentence, message: Literal, details: [(Text, Text)]) -> error.Error {
  error.with_sentence(error.conflict(code: code), message, details)
}

// This doesn't use `error.with_field`, which would leave out an empty name.
pub fn unknown_name(name: Str) -> error.Error {
  failure = error.bad_request(code: "unknown_name")
  error.with_sentence(failure, "this route's query can't have that name", [("field", name)])
}

// Responds as the library does, with a refusal's details added.
pub fn respond(request: Request, failure: error.Error) -> Response {
  (sentence, details) = failure.sentence() else return http.coded_errors(request, failure)

  // The library's own sentences have placeholders, as in "at least {count} characters".
  var message = sentence
  for (name, value) in details { message = message.replace("\{{name}}", value) }

  var body = json.object().put("error", failure.client_code()).put("message", message)
  for (name, value) in details { body = body.put(name, value) }
  http.json(failure.status, body.finish())
}
