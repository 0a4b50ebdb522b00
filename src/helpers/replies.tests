// Reads the server's replies into forms that are short to compare.
import json
import server/scenarios { Reply }

// A null counts as a field, so this is how to tell that one is absent.
pub fn has_field(reply: Reply, name: Str) -> Bool {
  json.decode<Map<Text, json.RawJson>>(reply.body).has(name)
}

// Such as "drm_team=75.00 play_team=25.00".
pub fn percents(reply: Reply, list: Str = "teams") -> Text {
  List
    .filled_by(reply.int_at("{list}.size"), i => {
      "{reply.text_at("{list}.{i}.name")}={reply.json_at("{list}.{i}.percent")}"
    })
    .join(" ")
}

// Each is such as "r10=930000".
pub fn listed(reply: Reply) -> List<Text> {
  List.filled_by(reply.int_at("items.size"), i => {
    "{reply.text_at("items.{i}.id")}={reply.int_at("items.{i}.delay_us")}"
  })
}

pub fn next_of(reply: Reply) -> Text? { json.parse(reply.body).at("next").opt_text() }
