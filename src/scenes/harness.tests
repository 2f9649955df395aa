// What the scenes share. Each scene runs the real main on a simulated network, disk and clock.
import json
import server/scenarios { udp_connect_to, write_bytes }
import ../main
import ../state { Grouped }

pub const token = "0123456789abcdef"

pub fn with_server(files: [(Str, [u8])] = [], scenario: fn()) {
  settings = ["--listen", "127.0.0.1:8090", "OPERATOR_TOKEN={token}"]
  scenarios.run(main.main, settings: settings, files: files, scenario)
}

// ## Requests and replies

// Its text is empty if the server didn't reply.
pub data Reply { text: Text }

pub fn send(request: [u8], client: Str = "client", patience: Duration = 10s) -> Reply {
  udp_connect_to(client, 8090)
  Reply { text: write_bytes(client, request, patience).bytes().utf8_lossy() }
}

pub fn Reply.field(self, key: Str) -> Text? {
  fields = try json.try_decode<Map<Text, json.RawJson>>(@text)
  copy (try fields.get(key)).text().trim_chars("\"")
}

pub fn Reply.error(self) -> Text? { @field("error") }

// ## Reporting

pub fn report(message: Str, frames: List<Text> = [], client: Str = "client") -> Reply {
  var request = json.object().put("op", "report").put("message", message)
  if not frames.is_empty() { request = request.put("frames", frames) }
  send(request.finish(), client)
}

// Returns none if the report was refused or got no reply.
pub fn Reply.group(self) -> Int? { json.try_decode<Grouped>(@text)?.group }

pub fn Reply.answer(self) -> Grouped { json.decode<Grouped>(@text) }

pub fn grouped(group: Int, template: Str, values: List<Text> = []) -> Grouped {
  Grouped { group, template, values }
}
