// What the scenes share. Each scene runs the real main on a simulated network, disk and clock.
import json
import server/scenarios { udp_connect_to, write_bytes }
import ../grouped { Grouped }
import ../main
import ../model { name }
import ../protocol

pub const token = "0123456789abcdef"

pub fn with_server(files: [(Str, [u8])] = [], scenario: fn()) {
  settings = ["--listen", "127.0.0.1:8090", "OPERATOR_TOKEN={token}"]
  scenarios.run(main.main, settings: settings, files: files, scenario)
}

// ## Requests and replies

// Its text is empty if the server didn't reply.
pub data Reply { text: Text }

pub fn send(request: [u8], client: Str = "client", patience: Duration = 10s) -> Reply {
  udp_connect_to(client, 8090)
  Reply { text: write_bytes(client, request, patience).bytes().utf8_lossy() }
}

pub fn Reply.field(self, key: Str) -> Text? {
  fields = try json.try_decode<Map<Text, json.RawJson>>(@text)
  copy (try fields.get(key)).text().trim_chars("\"")
}

pub fn Reply.error(self) -> Text? { @field("error") }

// ## Reporting

pub fn report(message: Str, frames: List<Text> = [], client: Str = "client") -> Reply {
  var request = json.object().put("op", "report").put("message", message)
  if not frames.is_empty() { request = request.put("frames", frames) }
  send(request.finish(), client)
}

// Returns none if the report was refused or got no reply.
pub fn Reply.group(self) -> Int? { json.try_decode<Grouped>(@text)?.group }

pub fn Reply.answer(self) -> Grouped { json.decode<Grouped>(@text) }

pub fn grouped(group: Int, template: Str, values: List<Text> = []) -> Grouped {
  Grouped { group, template, values }
}

// ## Operators
//
// `pin`, `teach` and `forget` expect to be confirmed. Their `try_` forms return any reply.

pub fn pin(word: Str) { expect_confirmed(try_pin(word), "pinned", word) }
pub fn teach(template: Str) { expect_confirmed(try_teach(template), "taught", template) }

pub fn forget(template: Str) {
  expect_confirmed(try_forget(template), "forgotten", template)
}

fn expect_confirmed(reply: Reply, key: Str, text: Str) {
  expect reply.text == json.object().put(key, text).finish()
}

pub fn try_pin(word: Str, given_token: Str = token) -> Reply {
  send(request_for("pin", given_token).put("word", word).finish(), "operator")
}

pub fn try_teach(template: Str, given_token: Str = token) -> Reply {
  send(template_request("teach", template, given_token), "operator")
}

pub fn try_forget(template: Str, given_token: Str = token) -> Reply {
  send(template_request("forget", template, given_token), "operator")
}

// `op` is "teach" or "forget".
pub fn template_request(op: Str, template: Str, given_token: Str = token) -> Text {
  request_for(op, given_token).put("template", template).finish()
}

pub fn templates(after: Text? = none) -> List<Text> {
  var request = request_for("templates", token)
  if after is some(text) { request = request.put("after", text) }
  json.decode<protocol.Templates>(send(request.finish(), "operator").text).templates
}

fn request_for(op: Str, given_token: Str) -> json.Writer {
  json.object().put("op", op).put("token", given_token)
}

// ## Messages that several scenes use

pub const warning = "\u{26a0}\u{fe0f}"  // ⚠️, whose second character can't be seen.

// Each has two new names, which are too many for an earlier one's group to take it.
pub fn follow_error(n: Int) -> Text { "user {name(2 * n)} can't follow {name(2 * n + 1)}" }
