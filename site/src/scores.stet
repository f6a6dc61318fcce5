// The player's record, kept in the browser. Before you change this file, read about the guard on
// saved kicks at the top of app.stet.
import page
import storage
import ./rules/report { Report }
import ./rules/scorebook { SavedKick, Scorebook }
import ./slots { keys_of_slot }

live kicks = storage.records<SavedKick>("kicks")

// Earlier versions kept their kicks here. They head the record, and nothing is added to them.
live old_book = storage.slot("scorebook", empty_old_list())

// The guard goes by who calls these two, so keep them private, with one caller each.
fn empty_old_list() -> Scorebook { Scorebook() }
fn old_list_keys() -> List<Text> { keys_of_slot("scorebook") }

// A kick is saved as it's struck, so that leaving can't lose it. But it isn't shown until the ball
// has arrived, which would spoil it.
var withheld_key: Text? = none

live shown_kicks = @kicks.all.filter((key, _) => key != @withheld_key).values()
pub live entries = @old_book.value.followed_by(@shown_kicks).entries

pub live has_unreadable = @old_book.is_unreadable
  or @kicks.is_unavailable
  or (not @kicks.is_loading and not @kicks.unreadable.is_empty())

pub live is_read = not @kicks.is_loading and not @kicks.is_unavailable

pub fn record_in_secret(report: Report, match_number: Int) {
  claim never uses Storage.set except [save_under_new_key]

  kick = SavedKick(report, match_number, Clock.now(), @kicks.all.values())
  @withheld_key = save_under_new_key(kick)
}

fn save_under_new_key(kick: SavedKick) -> Text {
  claim any page.uuid() returned key { key == result }

  key = page.uuid()
  @kicks.set(key, kick)
  key
}

pub fn reveal_all() {
  claim never uses Storage.set

  @withheld_key = none
}

pub fn erase() {
  for key in old_list_keys() { _ = Storage.set(:local, key, none) }
  for key in @kicks.all.keys() + @kicks.unreadable { @kicks.remove(key) }

  // If the browser refused to read them, their keys aren't known. It may answer this time.
  if not @kicks.is_unavailable { return }
  files = await Storage.files("kicks/") else return
  for (path, _) in files { @kicks.remove(path["kicks/".size..]) }
}
