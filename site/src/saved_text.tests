// What a browser may have saved, for tests to put there. It's spelled out, and not made from
// today's types, since that's what checks that old data still opens.
import json

pub const damaged_kick = `{"outcome":"?"}`
pub const damaged_list = `{"entries":[{"number":"?"}]}`

// The saved fields of a goal off the teammate, with the three stars that one used to win.
pub fn deflection(power: Int = 102) -> Text {
  place = `"spot":"arc","screen":{"x":-50,"z":706}`
  shot = "\{{place},\"strike\":\{\"aim\":\{\"x\":31,\"y\":20},\"power\":{power}}}"
  result = `"outcome":"goal","hidden_seconds":0.25,"feats":["score","screen","fool"]`
  "\"shot\":{shot},{result}"
}

// A kick as the browser keeps it, taken this many seconds into 2026.
pub fn saved_kick(second: Int, fields: Str) -> Text {
  taken_at = Moment.from_ms(1_767_225_600_000) + 1s * second
  "\{\"taken_at\":{json.encode(taken_at)},{fields}}"
}

// The one list that earlier versions kept under "scorebook", given each kick's saved fields.
pub fn old_list(kicks: [Text]) -> Text {
  entries = List.filled_by(kicks.size, i => "\{\"number\":{i + 1},{kicks[i]}}")
  "\{\"entries\":[{entries.join(",")}]}"
}
