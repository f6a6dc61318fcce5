// The player's record, kept in the browser.
import storage
import ./rules/report { Report }
import ./rules/scorebook { Scorebook }

live book = storage.slot("scorebook", Scorebook())

// A kick is saved as it's struck, so that leaving can't lose it. But it isn't shown until the ball
// has arrived, which would spoil it.
var withheld_number: Int? = none

pub live entries = @book.value.entries.filter(entry => entry.number != @withheld_number)

pub fn record_in_secret(report: Report) { @withheld_number = @book.change(it => it.record(report)) }
pub fn reveal_all() { @withheld_number = none }
pub fn erase() { @book.set(Scorebook()) }
