import test_tabs { BoundingBox, BrowserTab, becomes_true, css, open_blank_tab, wait }
import ./draw/camera { Camera, Pixel, Size2 }
import ./draw/goal_view { goal_camera }
import ./draw/plan_view { Plan }
import ./rules/spots { Spot }
import ./rules/vector { Vector }

// On the first spot, the line from the keeper at (0.5, 0.25) to the ball at (-3, 21) passes through
// this.
pub const in_her_way = Vector { x: -0.81, z: 8.0 }

// Phones and tablets either way up, the first sizes past each change of layout, and desktops.
pub const window_sizes: List<(Int, Int)> = [
  (320, 568),
  (390, 844),
  (568, 320),
  (667, 375),
  (844, 390),
  (721, 501),
  (744, 1133),
  (768, 1024),
  (820, 1180),
  (1001, 600),
  (1280, 800),
  (1920, 1080),
]

// Few frames keep the tests quick, and the page moves by the time that has passed.
pub fn open_game(address: Str = "/", size: (Int, Int) = (1280, 800)) -> BrowserTab {
  tab = open_blank_tab()
  tab.resize(size.0, size.1)
  tab.set_frame_rate(10)
  tab.visit(address)
  wait(200ms)
  tab
}

pub fn text_of(tab: BrowserTab, selector: Str) -> Text { tab.texts(css(selector)).join(" | ") }

// Goals, saves, blocks and misses.
pub fn tally(tab: BrowserTab) -> Text { tab.texts(css(".tally dd")).join(" ") }

// The selector for a spot's tab.
pub fn tab_of(spot: Spot) -> Text { "[role=tab]:nth-child({Int(spot) + 1})" }

pub fn choose_spot(tab: BrowserTab, spot: Spot) { tab.click(css(tab_of(spot))) }

pub fn size_of(tab: BrowserTab, selector: Str) -> Size2 {
  box = tab.bounding_box(css(selector))
  Size2 { width: box.width, height: box.height }
}

pub fn holds(outer: BoundingBox, inner: BoundingBox) -> Bool {
  outer.x <= inner.x
    and inner.x + inner.width <= outer.x + outer.width
    and outer.y <= inner.y
    and inner.y + inner.height <= outer.y + outer.height
}

pub fn window_of(size: (Int, Int)) -> BoundingBox {
  BoundingBox { x: 0.0, y: 0.0, width: F64(size.0), height: F64(size.1) }
}

// Where a point shows in the kicker's picture.
pub fn on_pitch(tab: BrowserTab, spot: Spot, point: Vector) -> Pixel {
  Camera.behind_ball(spot, size_of(tab, "#pitch")).project(point) else panic("it's out of view")
}

pub fn press_at(tab: BrowserTab, selector: Str, at: Pixel) {
  tab.point_at(css(selector), at.x, at.y)
  tab.pointer_down()
  tab.pointer_up()
}

// Whether a canvas has nearly this color, which is written as "#rrggbb", at a pixel.
pub fn shows(tab: BrowserTab, selector: Str, at: Pixel, color: Str) -> Bool {
  found = tab.color_at(css(selector), at.x, at.y)
  channels =
    [1, 3, 5].map(start => color[start..start + 2].parse_digits(16) else panic("not a color"))
  (found.r - channels[0]).abs() + (found.g - channels[1]).abs() + (found.b - channels[2]).abs() < 45
}

pub fn on_plan(tab: BrowserTab, spot: Spot, point: Vector) -> Pixel {
  Plan(spot, size_of(tab, "#plan")).pixel(point)
}

// On the first spot, this is a shot with no spin at a point on the goal.
pub fn kick_at(tab: BrowserTab, x: F64, y: F64) {
  press_at(tab, "#pitch", on_pitch(tab, :arc, Vector { x, y }))
  tab.click("Kick")
}

// Sets up a curler on the first spot, from behind the screen and into the far corner.
pub fn set_up_curler(tab: BrowserTab) {
  press_at(tab, "#plan", on_plan(tab, :arc, Vector { x: -0.4, z: 6.0 }))
  press_at(tab, "#pitch", on_pitch(tab, :arc, Vector { x: 5.3, y: 2.0 }))
  tab.type(css("#power"), "108")
  press_at(tab, "#boot", Pixel { x: 78.0, y: -61.0 })
}

// Waits out the live picture. The longest is 17 s, for a kick that's played to its limit of 15 s.
pub fn wait_for_replay(tab: BrowserTab) {
  expect becomes_true(20s, () => tab.is_visible(css("#eyes")))
}

// Lets the replay play to its end, which it takes little more than 7 s to reach.
pub fn wait_out_replay(tab: BrowserTab) {
  wait_for_replay(tab)
  expect becomes_true(8s, () => tab.is_visible("Play"))
}

pub fn kick_and_watch(tab: BrowserTab) {
  tab.click("Kick")
  wait_for_replay(tab)
}

// Kicks without waiting for the ball, which is quicker. A press on "Practice" or "Match", whichever
// is chosen already, goes straight back to the setup, and the kick still counts.
pub fn kick_and_leave(tab: BrowserTab) {
  tab.press("k")
  tab.click(css(".segmented [aria-pressed=true]"))
}

pub fn erase_record(tab: BrowserTab) {
  tab.click("Start over")
  tab.click("Erase")
}

// Opens a link to a kick, and sets its shot up.
pub fn open_setup(code: Str) -> BrowserTab {
  tab = watch_to_end(code)
  tab.click("Use this setup")
  tab
}

// The outcome of the kick that's being replayed, and the code in its link.
pub fn replayed_kick(tab: BrowserTab) -> Text {
  tab.click("Copy a link to this kick")
  code = (tab.copied() else "").cut_text("?kick=").1 else panic("no link was copied")
  "{text_of(tab, ".debrief h2 strong")} {code}"
}

// Opens a link to a kick, and goes to the last moment of its replay.
pub fn watch_to_end(code: Str) -> BrowserTab {
  tab = open_game(address: "/?kick={code}")
  wait_for_replay(tab)
  tab.press_in("Moment of the flight", "end")
  tab
}

// Where a point on the goal line shows in the drawing of her guess.
pub fn on_goal(tab: BrowserTab, point: Vector) -> Pixel {
  goal_camera(size_of(tab, "#guess")).project(point) else panic("it's out of view")
}
