// The tally of the player's kicks, and the table that lists them.
import fields
import extra/data_table
import widgets/dialog
import ../matches
import ../playback
import ../rules/match_play { match_of }
import ../rules/referee { Outcome }
import ../rules/scorebook { Entry, count_of }
import ../scores
import ../wording { describe_spin, duration }

pub view Tally() {
  <dl class="tally">
    for outcome in Outcome.all {
      <div class={outcome.name}>
        <dt>{outcome.plural}</dt>
        <dd>{count_of(scores.entries, outcome)}</dd>
      </div>
    }
  </dl>
}

data Row {
  number: Int,
  spot: Text,
  match_label: Text?,
  outcome: Outcome,
  power: Int,
  spin: Text,
  hidden_seconds: F64,
  stars: Int,
}

Row is fields.Fields

// A kick from a tab that hadn't heard of its match's end is in the log, but not in the score.
fn match_label(entry: Entry) -> Text? {
  id = try match_of(entry)
  is_counted = (try matches.all.get(id)).kicks.has(entry)
  if is_counted { "Match {id.number}" } else { "Match {id.number}, too late" }
}

fn row_for(entry: Entry) -> Row {
  Row {
    number: entry.number,
    spot: entry.shot.spot.title,
    match_label: match_label(entry),
    outcome: entry.outcome,
    power: entry.shot.strike.power,
    spin: describe_spin(entry.shot.strike.contact),
    hidden_seconds: entry.hidden_seconds,
    stars: entry.feats.size,
  }
}

fn watch_again(number: Int) {
  entry = scores.entries.first_where(it => it.number == number) else return
  playback.watch(entry.shot, :recorded(entry))
}

action ask_to_erase() {
  skip if running

  question = "Erase all your kicks, stars and matches?"
  if await dialog.confirm(question, accept: "Erase", is_destructive: true) {
    matches.forget()
    await scores.erase()
  }
}

pub view KickLog() {
  live columns = [
    data_table.column("number", "No."),
    data_table.column("spot", "Spot"),
    data_table.column("outcome", "Result"),
    data_table.column("power", "Power", numeric: true),
    data_table.column("hidden_seconds", "Hidden for", numeric: true),
    data_table.column("spin", "Spin", sortable: false),
    data_table.column("stars", "Stars"),
    data_table.actions_column("Replay", width: 96),
  ]

  live rows = scores.entries.reversed().map(row_for)
  live table = data_table.table(@rows, row => "{row.number}", @columns)

  <section class="log">
    <header>
      <h2>"Your kicks"</h2>
      <button
        class="ghost small"
        disabled={@rows.is_empty() and not scores.has_unreadable}
        on.click={ask_to_erase()}
      >
        "Start over"
      </button>
    </header>
    if scores.has_unreadable {
      <p class="unreadable" role="status">
        "Some saved kicks couldn't be read, and aren't counted."
      </p>
    }
    <data_table.Table
      table={@table}
      label="Your kicks"
      empty="Each kick that you take is kept here, to watch again."
    >
      view cell(row, field) {
        match field {
          "number" | "spin" => "{@table.cell_text(row, field)}"
          "spot" => {
            {row.spot}
            if row.match_label is some(label) { " " <span class="badge">{label}</span> }
          }
          "outcome" => <b class={row.outcome.name}>{row.outcome.label}</b>
          "power" => "{row.power} km/h"
          "hidden_seconds" => "{duration(row.hidden_seconds)}"
          "stars" => if row.stars == 0 { "–" } else { "{"★".repeat(row.stars)}" }
          else => <button
            class="small"
            aria-label="Watch kick {row.number}"
            on.click={watch_again(row.number)}
          >
            "Watch"
          </button>
        }
      }
    </data_table.Table>
    if not @rows.is_empty() { <data_table.Footer table={@table}/> }
  </section>
}
