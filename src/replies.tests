// Reads the server's replies, for the tests.
import server/scenarios { Reply }

// The path of each item of a reply's list, such as "duties.0".
pub fn items(reply: Reply, list: Str) -> List<Text> {
  List.filled_by(reply.int_at("{list}.size"), at => "{list}.{at}")
}

// One field of each item of a reply's list, with spaces between them.
pub fn column(reply: Reply, list: Str, field: Str) -> Text {
  items(reply, list).map(item => reply.text_at("{item}.{field}")).join(" ")
}

// The codes of a rejection's reasons, with spaces between them.
pub fn codes(reply: Reply) -> Text {
  expect reply.status() == 422
  column(reply, "reasons", "code")
}

// The code of a 409.
pub fn conflict(reply: Reply) -> Text {
  expect reply.status() == 409
  reply.text_at("error")
}
