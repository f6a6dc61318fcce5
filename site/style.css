@import "stet/look";

@palette { color: #4fd8ff; gray: cool }

#pitch { width: 900px; height: 600px }
