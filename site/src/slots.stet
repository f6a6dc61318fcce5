// What a `storage.slot` leaves in the browser.

// The keys to remove, to be rid of a slot. Besides its value, it may have kept two copies of text
// that it saved over: text that it couldn't read, and text with fields that it didn't know.
pub fn keys_of_slot(key: Str) -> List<Text> { [key, "{key}.unread", "{key}.replaced"] }
