// A ball on which to choose where the boot strikes.
import ../setup
import ./gestures { Drag, take_arrow }

// The drawing runs this far each way from its middle, and the ball's own edge is at 100.
const reach = 120.0

// A press this close to the middle counts as dead center, which would otherwise be hard to hit.
const snap = 7.0

fn strike_with(event: PointerEvent) {
  right = ((event.x / event.width * 2.0 - 1.0) * reach).round()
  above = ((1.0 - event.y / event.height * 2.0) * reach).round()
  if right.hypot(above) < snap { setup.strike_at(0.0, 0.0) } else { setup.strike_at(right, above) }
}

pub view BootPad() {
  var drag = Drag()
  live contact = setup.shot.strike.contact

  <svg
    id="boot"
    class="pad"
    viewBox="-120 -120 240 240"
    role="application"
    tabindex="0"
    aria-label="Where the boot strikes. Drag, or use the arrow keys."
    aria-describedby="spin"
    on.pointerdown={if @drag.begin(event) { strike_with(event) }}
    on.pointermove={if @drag.follows(event) { strike_with(event) }}
    on.pointerup={@drag.end(event)}
    on.pointercancel={@drag.end(event)}
    on.keydown={if take_arrow(event) is some((right, up)) { setup.nudge_contact(right, up) }}
  >
    <circle r="110" fill="#eef2f8"/>
    <path d="M0 -38 36 -12 22 31 -22 31 -36 -12Z" fill="#b9c3d4"/>
    for turn in 0..5 {
      <g transform="rotate({turn * 72})">
        <path d="M0 -38V-70M34 -92 77 -61" fill="none" stroke="#b9c3d4" stroke-width="3"/>
        <path d="M0 -70 34 -92 30 -106Q0 -114 -30 -106L-34 -92Z" fill="#b9c3d4"/>
      </g>
    }
    <circle
      cx={@contact.right}
      cy={-@contact.above}
      r="16"
      fill="#4fd8ff"
      stroke="#070d18"
      stroke-width="6"
    />
  </svg>
}
