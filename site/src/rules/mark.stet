// Where the keeper stands in a match. She's told only her own guesses, and never where a ball went.
import ./spots { Coordinate, Mark, Spot, widest_mark }

pub const longest_move = 100

// `guess` is where along the line she dived for, in centimeters. It's none if she hadn't dived when
// the kick was decided.
pub fn next_mark(mark: Mark, guess: Coordinate?) -> Mark {
  claim if guess is none { result == mark }

  // She never moves over a meter, away from her guess or past it. She stops short of it only when
  // she has gone the whole meter, or is 2.5 m out on its side.
  claim if guess is some(x) {
    (result - mark).abs() <= 100
      and (mark <= result <= x or x <= result <= mark)
      and (result == x or (result - mark).abs() == 100 or result == if x > 0 { 250 } else { -250 })
  }

  x = guess else return mark
  x.clamp(mark - longest_move, mark + longest_move).clamp(-widest_mark, widest_mark)
}

// Her mark once she has dived on each of these guesses in turn.
pub fn mark_after(spot: Spot, guesses: [Coordinate?]) -> Mark {
  last = guesses.last() else return spot.usual_mark
  next_mark(mark_after(spot, guesses[..guesses.size - 1]), last)
}
