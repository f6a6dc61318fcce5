// The stars, and what a kick has to do to win each one.
import ./referee { Touch }
import ./report { Report, untouched_arrival }

// An error is shown to the nearest centimeter, so the star goes by that figure.
const fooling_centimeters = 75.0

// Each spot has a star for each of these.
pub table Feat | title: Str    | task: Str {
  score        | "Score"       | "Beat her, any way you like."
  screen       | "Unsight her" | "Score one that she'd save without your screen."
  fool         | "Fool her"    | "Score with her guess 75 cm out as she dives."
}

pub fn achieves(report: Report, feat: Feat) -> Bool {
  claim if result { report.kick.outcome == :goal }

  // A goal wins each star just as its task says, unless it's off a defender or the teammate.
  claim if report.kick.outcome == :goal {
    result == match feat {
      :score => true
      :screen => report.shot.play_unscreened().outcome == :save
        and report.kick.first_touch?.obstacle is not some(:defender | :teammate)
      :fool => report.guess_error() is some(error) and (error * 100.0).round() >= 75.0
    }
  }

  report.kick.outcome == :goal and match feat {
    :score => true
    :screen => report.unscreened_outcome == :save and not report.is_deflected()
    :fool => report.guess_error() is some(error) and (error * 100.0).round() >= fooling_centimeters
  }
}

// "Fool her" is never won by what the ball did after its first touch. She was already that far out
// before it, about a point that the strike alone decides.
pub proof fn no_bounce_fools_her(report: Report, touch: Touch) {
  require achieves(report, :fool) and report.kick.first_touch == touch

  claim untouched_arrival(report.shot) is some(point) and any tick in 0..touch.tick {
    report.kick.film.frames[tick].guess is some(guess)
      and ((guess.point - point).length() * 100.0).round() >= 75.0
  }
}

// The stars that a kick wins. A match kick wins none, whatever it achieves.
pub fn feats_of(report: Report) -> List<Feat> {
  claim every feat: Feat {
    result.count_of(feat)
      == if report.shot.match_mark is none and achieves(report, feat) { 1 } else { 0 }
  }

  // In practice, a goal off a defender or the teammate wins "Score" and nothing else.
  claim if report.kick.outcome == :goal
      and report.kick.first_touch?.obstacle is some(:defender | :teammate) {
    every feat: Feat {
      result.has(feat) == (feat == :score and report.shot.match_mark is none)
    }
  }

  if report.shot.is_in_match() { return [] }
  Feat.all.filter(feat => achieves(report, feat))
}
