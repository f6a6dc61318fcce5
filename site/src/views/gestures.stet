// What the controls that can be dragged or steered have in common.

// Follows one pointer from its press until it's lifted, and ignores any other.
pub type Drag { pointer: Int? = none }

pub fn Drag.new() -> Drag { Drag {} }

// Returns whether this press starts a drag. A mouse whose release was lost can start again.
pub fn Drag.begin(edit self, event: PointerEvent) -> Bool {
  if event.button != 0 or not (@is_idle() or @follows(event)) { return false }
  @pointer = event.id
  true
}

pub fn Drag.is_idle(self) -> Bool { @pointer is none }
pub fn Drag.follows(self, event: PointerEvent) -> Bool { @pointer == event.id }

pub fn Drag.end(edit self, event: PointerEvent) {
  if @follows(event) { @pointer = none }
}

// If the key is an arrow, this keeps it from the rest of the page, and gives its steps right and
// up.
pub fn take_arrow(event: KeyEvent) -> (Int, Int)? {
  if event.alt or event.ctrl or event.meta { return none }
  stride = if event.shift { 5 } else { 1 }
  steps = match event.key {
    "ArrowLeft" => (-stride, 0)
    "ArrowRight" => (stride, 0)
    "ArrowUp" => (0, stride)
    "ArrowDown" => (0, -stride)
    else => return none
  }

  event.prevent_default()
  event.stop_propagation()
  steps
}
