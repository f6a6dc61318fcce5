test "any shot comes back from its code" (spot: Spot, wanted: Place, strike: Strike) {
  screen = spot.nearest_allowed(wanted) else panic("there was no place for him")
  expect shot_from(code_for(Shot { spot, screen, strike })) == Shot { spot, screen, strike }
}

test "a code that's damaged, or that cheats, is refused" {
  expect shot_from("arc_0_700_530_200_108_78_61") is not none
  code = each(
    "",
    "arc",
    "moon_0_700_530_200_108_78_61",
    "arc_0_700_530_200_108_78",
    "arc_0_700_530_200_108_78_61_5",
    "arc_0_700_530_200_108_78_x",
    "arc_0_100_530_200_108_78_61",
    "arc_0_700_900_200_108_78_61",
    "arc_0_700_530_200_121_78_61",
    "arc_0_700_530_200_108_80_61",
    "arc_0_700_530_200_108_9223372036854775807_61",
  )
  expect shot_from(code) is none
}
