// The kick that's being watched, and how far into it we are.
import ./draw/kicker { run_up_seconds }
import ./rules/kick { Shot }
import ./rules/report { Report }

// The live picture stays on the ball for this long after the kick is settled.
const aftermath_seconds = 1.4

pub type Phase = setting_up | kicking | replaying

pub var phase = Phase.setting_up

// This stays after the kick, so that the next shot can be compared with it.
pub var report: Frozen<Report>? = none

// In seconds from the strike.
pub var time = 0.0

pub live is_settled = @report is some(report) and @time >= report.flight_seconds()

pub fn take_kick(shot: Shot) {
  if @phase != :setting_up { return }
  @report = Frozen.of(Report(shot))
  @time = -run_up_seconds
  @phase = :kicking
}

pub fn back_to_setup() { @phase = :setting_up }

fn advance(elapsed: F64) {
  shown = @report else return
  @time += elapsed
  if @time >= shown.flight_seconds() + aftermath_seconds { back_to_setup() }
}

task run_clock {
  run while @phase == :kicking

  var last_frame = await Window.next_frame()
  loop {
    now = await Window.next_frame()

    // A hidden tab gets no frames, so a long gap counts as a short one.
    advance(min(now - last_frame, 100.0) / 1000.0)
    last_frame = now
  }
}
