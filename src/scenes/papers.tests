// Writes instructions and rulings as a clerk sends them. The JSON is spelled out here, and not made
// from the server's own types, so that a change to its format fails the scenes.
import json

pub fn before(number: Str) -> Text { json.object().put("before", number).finish() }

pub fn after(number: Str) -> Text { json.object().put("after", number).finish() }

pub fn into(number: Str) -> Text { json.object().put("into", number).finish() }

pub fn numbered(number: Str) -> Text { json.object().put("as", number).finish() }

pub const at_end = `"end"`

// Leaves out each field that isn't given.
pub fn section(
  heading: Str = "",
  text: Str = "",
  number: Str = "",
  subsections: [Text] = [],
) -> Text {
  var fields = json.object()
  if heading != "" { fields = fields.put("heading", heading) }
  if text != "" { fields = fields.put("text", text) }
  if number != "" { fields = fields.put("number", number) }
  if not subsections.is_empty() { fields = fields.raw_list("subsections", subsections) }
  fields.finish()
}

pub fn insert(place: Str, added: Str = `{"heading": "Bees"}`) -> Text {
  json.object().put("do", "insert").raw("at", place).raw("section", added).finish()
}

pub fn repeal(number: Str) -> Text {
  json.object().put("do", "repeal").put("section", number).finish()
}

pub fn move(number: Str, place: Str) -> Text {
  json.object().put("do", "move").put("section", number).raw("to", place).finish()
}

pub fn reword(number: Str, text: Str, heading: Str = "") -> Text {
  json.object()
    .put("do", "replace")
    .put("section", number)
    .put("heading", heading)
    .put("text", text)
    .finish()
}

// These three are for the town's code, whose section 3 is on cats.
pub const add_bees = insert(after("3"))
pub const repeal_cats = repeal("3")
pub const amend_cats = reword("3", "Cats roam.", heading: "Cats")

pub fn keep(instruction: Str) -> Text { json.object().put("instruction", instruction).finish() }

pub fn keep_at(instruction: Str, place: Str) -> Text {
  json.object().put("instruction", instruction).raw("place", place).finish()
}

// It's for the first clash of the draft at that revision.
pub fn ruling(revision: Int, kept: [Text]) -> Text {
  json.object().put("revision", revision).put("clash", 1).raw_list("keep", kept).finish()
}
