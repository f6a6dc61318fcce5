// The players and the ball. A player is drawn from the same capsules that hide the ball and stop
// it.
import browser
import math { pi, tau }
import ../rules/ball { ball_radius }
import ../rules/body { Body, Limb, Part }
import ../rules/referee { Obstacle }
import ../rules/vector { Vector }
import ./brush { Brush, defender_color, keeper_color, player_color }
import ./camera { Camera, Pixel }

const skin_colors = ["#c68a62", "#7a4b32", "#e8b894", "#9c6644", "#dba27a"]
const hair_colors = ["#2b1d16", "#120d0b", "#6b4423", "#1c1410", "#8a6a3a"]
const shadow_color = "rgb(3 24 14 / 0.35)"

fn color_of(part: Part, role: Obstacle, looks: Int) -> Str {
  skin = skin_colors[looks % skin_colors.size]
  match (part, role) {
    (:boot, _) => "#10151f"
    (:hand, :keeper) => "#ffffff"
    (:shirt | :sleeve | :forearm | :sock, :keeper) => keeper_color
    (:head | :hand | :forearm | :thigh, _) => skin
    (:shorts, :keeper) => "#c98a12"
    (:shorts, :teammate) => "#f1f5f9"
    (:shorts, _) => "#1b2233"
    (_, :teammate) => player_color
    (_, _) => defender_color
  }
}

// Paints from the back of the scene to the front. `ball_turn` is how far the ball has spun.
pub fn draw_players_and_ball(
  brush: Brush,
  camera: Camera,
  bodies: [Body],
  ball: Vector,
  ball_turn: F64,
) {
  for body in bodies { draw_shadow(brush, camera, body.pose.hips, 0.5) }
  draw_shadow(brush, camera, ball, 0.15)

  var order = List.filled_by(bodies.size, i => i)
  order.sort_with(
    (a, b) => camera.depth_of(bodies[a].pose.hips) > camera.depth_of(bodies[b].pose.hips)
  )
  behind_count = bodies.count(body => camera.depth_of(body.pose.hips) > camera.depth_of(ball))
  for i in order[..behind_count] { draw_body(brush, camera, bodies[i], i) }
  if camera.project(ball) is some(at) {
    draw_ball(brush, at, max(at.scale * ball_radius, 2.5), ball_turn)
  }

  for i in order[behind_count..] { draw_body(brush, camera, bodies[i], i) }
}

fn draw_shadow(brush: Brush, camera: Camera, above: Vector, radius: F64) {
  at = camera.project(above.at_height(0.0)) else return
  flattening = min(camera.position.y / camera.depth_of(above), 1.0)
  brush.oval(at, radius * at.scale, radius * at.scale * flattening, shadow_color)
}

// `looks` picks the skin and the hair.
pub fn draw_body(brush: Brush, camera: Camera, body: Body, looks: Int) {
  is_from_behind = body.pose.facing.dot(camera.forward) > 0.0
  layer_of_arms = if is_from_behind { -1 } else { 1 }
  for limb in body.limbs.sorted_by(limb => if is_arm(limb.part) { layer_of_arms } else { 0 }) {
    draw_limb(brush, camera, limb, color_of(limb.part, body.role, looks))
  }

  draw_head(brush, camera, body, hair_colors[looks % hair_colors.size], is_from_behind)
  if is_from_behind {
    draw_number(brush, camera, body, if body.role == :keeper { 1 } else { looks + 7 })
  }
}

fn is_arm(part: Part) -> Bool { part is :sleeve | :forearm | :hand }

fn draw_limb(brush: Brush, camera: Camera, limb: Limb, color: Str) {
  start = camera.project(limb.shape.start) else return
  end = camera.project(limb.shape.end) else return
  width = limb.shape.radius * (start.scale + end.scale)

  // A line of no length isn't drawn at all, and a hand is one.
  brush.line([start, end.moved(0.01, 0.0)], color, width)
  if limb.part is :sleeve | :forearm | :sock | :thigh {
    shift = width * 0.22
    brush.line(
      [start.moved(shift, 0.0), end.moved(shift, 0.0)],
      "rgb(10 10 40 / 0.14)",
      width * 0.55,
    )
  }
}

fn draw_head(brush: Brush, camera: Camera, body: Body, hair: Str, is_from_behind: Bool) {
  at = camera.project(body.pose.head()) else return
  crown = camera.project(body.pose.head() + body.pose.spine) else return
  upward = (crown.y - at.y).atan2(crown.x - at.x)
  spread = if is_from_behind { pi * 0.78 } else { pi * 0.4 }
  pen = brush.pen
  pen.begin_path()
  pen.arc(at.x, at.y, at.scale * 0.115, upward - spread, upward + spread)
  pen.fill_style = hair
  pen.fill()
  if body.role == :keeper
      and camera.project(body.pose.head() + body.pose.spine * 0.13) is some(bun) {
    brush.disc(bun, at.scale * 0.055, hair)
  }
}

fn draw_number(brush: Brush, camera: Camera, body: Body, number: Int) {
  at = camera.project(body.pose.hips + body.pose.spine * 0.33) else return
  pen = brush.pen
  pen.font = "800 {(at.scale * 0.26).round()}px system-ui, sans-serif"
  pen.text_align = :center
  pen.text_baseline = :middle
  pen.fill_style = if body.role == :defender { "#ffffff" } else { "#0b1a2e" }
  pen.fill_text("{number}", at.x, at.y)
}

pub fn draw_ball(brush: Brush, at: Pixel, radius: F64, turn: F64 = 0.0) {
  brush.disc(at, radius, "#ffffff")
  if radius > 4.0 {
    brush.disc(at, radius * 0.26, "#1b2233")
    for patch in 0..5 {
      angle = turn + F64(patch) * tau / 5.0
      brush.disc(
        at.moved(angle.cos() * radius * 0.76, angle.sin() * radius * 0.76),
        radius * 0.19,
        "#1b2233",
      )
    }
  }

  brush.ring(at, radius, "rgb(7 13 24 / 0.55)", 1.0)
}
