// The player's choices, in words.
import ./rules/ball { seconds }
import ./rules/film { Frame }
import ./rules/strike { Aim, Contact, Strike }

pub fn meters(centimeters: Int) -> Text { "{(F64(centimeters) / 100.0).to_fixed(1)} m" }

fn sideways(centimeters: Int) -> Text {
  if centimeters.abs() < 5 { return "center" }
  "{meters(centimeters.abs())} {if centimeters < 0 { "left" } else { "right" }}"
}

// A mark or a guess, with left and right as for the aim.
pub fn on_the_line(centimeters: Int) -> Text {
  if centimeters == 0 { return "the middle" }
  "{(F64(centimeters.abs()) / 100.0).to_fixed(2)} m {if centimeters < 0 { "left" } else { "right" }}"
}

pub fn describe_aim(aim: Aim) -> Text { "{sideways(aim.x)}, {meters(aim.y)} up" }

pub fn describe_spin(contact: Contact) -> Text {
  var effects = List<Text>()
  if contact.right > 0 { effects.push("curls left {contact.right}%") }
  if contact.right < 0 { effects.push("curls right {-contact.right}%") }
  if contact.above > 0 { effects.push("dips {contact.above}%") }
  if contact.above < 0 { effects.push("lifts {-contact.above}%") }
  if effects.is_empty() { "no spin" } else { effects.join(", ") }
}

pub fn duration(time: F64) -> Text { "{time.to_fixed(2)} s" }

pub fn describe_cover(preview: [Frame]) -> Text {
  hidden_ticks = preview.count(frame => not frame.is_seen)
  if hidden_ticks == 0 { "in plain sight" } else { "hidden for {duration(seconds(hidden_ticks))}" }
}

pub fn distance(length: F64) -> Text {
  if length < 0.995 { "{(length * 100.0).to_fixed(0)} cm" } else { "{length.to_fixed(1)} m" }
}

pub fn describe_strike(strike: Strike) -> Text {
  "Aimed {describe_aim(strike.aim)} · {strike.power} km/h · {describe_spin(strike.contact)}"
}
