import ./coach { coach_shot }

// The coach's shot at the first spot, which curls in from behind the screen and wins every star.
pub const coach_code = "arc_-40_700_530_200_108_78_61"

pub fn shot_for(code: Str) -> Shot { shot_from(code) else panic("the code is damaged") }

expect code_for(coach_shot(:arc)) == coach_code

test "any shot comes back from its code" (
  spot: Spot,
  wanted: Place,
  strike: Strike,
  match_mark: Mark?,
) {
  screen = spot.nearest_allowed(wanted) else panic("there was no place for him")
  shot = Shot { spot, screen, strike, match_mark }
  expect shot_from(code_for(shot)) == shot
}

test "a code that's damaged, or that cheats, is refused" {
  expect shot_from("arc_0_700_530_200_108_78_61") is not none
  code = each(
    "",
    "arc",
    "moon_0_700_530_200_108_78_61",
    "arc_0_700_530_200_108_78",
    "arc_0_700_530_200_108_78_61_5_5",
    "arc_0_700_530_200_108_78_61_251",
    "arc_0_700_530_200_108_78_61_-251",
    "arc_0_700_530_200_108_78_61_",
    "arc_0_700_530_200_108_78_x",
    "arc_0_100_530_200_108_78_61",
    "arc_0_700_900_200_108_78_61",
    "arc_0_700_530_200_121_78_61",
    "arc_0_700_530_200_108_80_61",
    "arc_0_700_530_200_108_9223372036854775807_61",
  )
  expect shot_from(code) is none
}

test "a code ends with her mark just when it's for a match kick" {
  (ending, mark) = each(("", none), ("_50", some(50)), ("_0", 0), ("_250", 250), ("_-250", -250))
  code = "{coach_code}{ending}"
  shot = shot_from(code) else panic("it was refused")
  expect shot.match_mark == mark and code_for(shot) == code
}
