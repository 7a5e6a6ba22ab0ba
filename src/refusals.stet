// The 400s that name the field at fault.
import error
import json { Json }
import server/http { Request, Response }

// The client's message is "field: problem". The problem is logged too, so it can't have any text
// that the client sent.
pub fn bad_field(field: Str, take problem: error.Sentence) -> error.Error {
  error.with_field(error.bad_request(problem), field)
}

// The refusal of a group that has a conflict has to name the two drivers, but only to the sender,
// and never in the log. So it takes two steps. This one attaches the names to the error as values,
// which aren't logged. Then the route's `reply_naming_rivals` adds them to the message.
pub fn rivals_in_group(field: Str, declarer: Str, rival: Str) -> error.Error {
  refusal = bad_field(field, "makes a group with two drivers that conflict")
  error.with_sentence(refusal, `{declarer} and {rival}`, [("declarer", declarer), ("rival", rival)])
}

// Returns the names that `rivals_in_group` attached, or none for any other error.
pub fn attached_rivals(refusal: error.Error) -> (Text, Text)? {
  (_, values) = try refusal.sentence()
  [("declarer", declarer), ("rival", rival)] = values else return none
  (declarer, rival)
}

// The usual form of an error.
data Refusal is Json { error: Text, message: Text, field: Text }

// Any other failure is passed on, and gets the server's usual reply.
pub fn reply_naming_rivals(_: Request, failure: error.Error) -> Response {
  (declarer, rival) = attached_rivals(failure) else fail failure
  message = "{failure.public_message()}: {declarer} and {rival}"
  refusal = Refusal { error: "bad_request", message, field: error.field_of(failure) }
  http.json(400, json.encode(refusal))
}
