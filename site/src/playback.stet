// The kick that's being watched, and how far into it we are.
import ./draw/kicker { run_up_seconds }
import ./rules/ball { seconds }
import ./rules/coach { coach_shot }
import ./rules/kick { Shot }
import ./rules/report { Report }
import ./rules/scorebook { Entry }
import ./scores
import ./setup
import ./sound

// The live picture stays on the ball for this long after the kick is settled.
const aftermath_seconds = 1.4
const replay_speed = 0.22
const longest_replay_seconds = 7.0
const replay_lead_seconds = 0.2

pub type Phase = setting_up | kicking | replaying

// Where the kick that's showing came from.
pub type Source = taken | recorded(Entry) | coach | shared

pub var phase = Phase.setting_up
pub var source = Source.taken

// This stays after the kick, so that the next shot can be compared with it.
pub var report: Frozen<Report>? = none

// A report is too large to compare with the last, so pictures follow this to learn of a new one.
pub var showing_count = 0

// In seconds from the strike.
pub var time = 0.0
pub var is_running = false

pub live is_settled = @report is some(report) and @time >= report.flight_seconds()

// A match whose kicks haven't been read would look like a new one, and a kick would restart it.
pub live can_kick =
  @phase == :setting_up and not setup.is_match_over and (scores.is_read or not setup.is_in_match)

// This is the only way for a kick to get into the record.
pub fn take_kick() {
  if not @can_kick { return }
  taken = Report(setup.shot)
  scores.record_in_secret(taken, setup.current_match.id.number)
  show(taken, :taken)
}

pub fn watch(shot: Shot, from: Source) {
  scores.reveal_all()
  setup.go_to(shot.spot)
  show(Report(shot), from)
}

pub fn watch_coach() { watch(coach_shot(setup.shot.spot), :coach) }

fn show(take shown: Report, from: Source) {
  @report = Frozen.of(shown)
  @source = from
  @showing_count += 1
  @time = -run_up_seconds
  @phase = :kicking
  @is_running = true
  scroll_to_pitch(from)
}

// Coming up from the log, the page would stop just short of the spot's tab, so it goes on to show
// that too. The pitch is last, since it matters more in a window that can't hold both.
fn scroll_to_pitch(from: Source) {
  if from is :recorded(_) { Window.scroll_into_view("spots") }
  Window.scroll_into_view("stage")
}

pub fn start_replay() {
  scores.reveal_all()
  @time = -replay_lead_seconds
  @phase = :replaying
  @is_running = true
}

// At the end of the replay, this plays it again.
pub fn toggle_replay() {
  if @is_settled { start_replay() } else { @is_running = not @is_running }
}

pub fn scrub_to(tick: Int) {
  shown = @report else return
  @time = seconds(tick.clamp(0, shown.last_tick))
  @is_running = false
}

pub fn back_to_setup() {
  scores.reveal_all()
  @phase = :setting_up
  @is_running = false
}

fn advance_live(shown: Report, elapsed: F64) {
  (before, end) = (@time, shown.flight_seconds())
  @time += elapsed
  if before < 0.0 <= @time { sound.play_strike() }
  if before < end <= @time {
    scores.reveal_all()
    sound.play_result(shown.kick)
  }

  if @time >= end + aftermath_seconds { start_replay() }
}

fn advance_replay(shown: Report, elapsed: F64) {
  speed = max(replay_speed, shown.flight_seconds() / longest_replay_seconds)
  @time = min(@time + elapsed * speed, shown.flight_seconds())
  @is_running = not @is_settled
}

task run_clock {
  run while @is_running

  var last_frame = await Window.next_frame()
  while @is_running {
    now = await Window.next_frame()

    // A hidden tab gets no frames, so a long gap counts as a short one.
    elapsed = min(now - last_frame, 100.0) / 1000.0
    last_frame = now
    shown = @report else return
    if @phase == :kicking {
      advance_live(shown.value, elapsed)
    } else {
      advance_replay(shown.value, elapsed)
    }
  }
}
