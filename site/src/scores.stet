// The player's record, kept in the browser. A saved kick stays as it is until the player erases it.
// To keep that so, package.stet lists what other modules may call here, and each of those functions
// but `erase` claims what it writes. Nothing would check a task, so don't add one.
import page
import storage
import ./rules/report { Report }
import ./rules/scorebook { SavedKick, Scorebook }

live kicks = storage.records<SavedKick>("kicks")

// Earlier versions kept their kicks here. They head the record, and nothing is added to them.
live old_book = storage.slot("scorebook", no_old_kicks())

// A claim in app.stet knows that slot from any other by this call, so keep it private.
fn no_old_kicks() -> Scorebook { Scorebook() }

// A kick is saved as it's struck, so that leaving can't lose it. But it isn't shown until the ball
// has arrived, which would spoil it.
var withheld_key: Text? = none

live shown_kicks = @kicks.all.filter((key, _) => key != @withheld_key).values()
pub live entries = @old_book.value.followed_by(@shown_kicks).entries

pub live has_unreadable = @old_book.is_unreadable
  or @kicks.is_unavailable
  or (not @kicks.is_loading and not @kicks.unreadable.is_empty())

pub live is_read = not @kicks.is_loading and not @kicks.is_unavailable

pub fn record_in_secret(report: Report, match_number: Int) {
  claim never uses Storage.set except [save_under_new_key]

  kick = SavedKick(report, match_number, Clock.now(), @kicks.all.values())
  @withheld_key = save_under_new_key(kick)
}

fn save_under_new_key(kick: SavedKick) -> Text {
  claim any page.uuid() returned key { key == result }

  key = page.uuid()
  @kicks.set(key, kick)
  key
}

pub fn reveal_all() {
  claim never uses Storage.set

  @withheld_key = none
}

// A slot keeps a copy of text that it has saved over and couldn't wholly read. A claim in app.stet
// lets whatever calls this remove the old list, so keep it private.
fn old_keys() -> List<Text> { ["scorebook", "scorebook.unread", "scorebook.replaced"] }

pub fn erase() {
  for key in old_keys() { _ = Storage.set(:local, key, none) }
  for key in @kicks.all.keys() + @kicks.unreadable { @kicks.remove(key) }

  // If the browser refused to read them, their keys aren't known. It may answer this time.
  if not @kicks.is_unavailable { return }
  files = await Storage.files("kicks/") else return
  for (path, _) in files { @kicks.remove(path["kicks/".size..]) }
}
