// The reply to a catalog or an answer that's well-formed JSON, but has mistakes in its messages.
import json { Json }
import server/http

// `key` names the message, if there are several.
pub data Mistake { key: Text? = none, code: Text, message: Text }
pub Mistake is Json

data Refusal is Json { error: Text, message: Text, problems: List<Mistake> }

pub fn respond(code: Str, message: Str, problems: [Mistake]) -> http.Response {
  http.json(422, json.encode(Refusal { error: code, message, problems }))
}
