// The stars that each spot offers.
import ../rules/feats { Feat }
import ../rules/scorebook { has_star, stars_at }
import ../rules/spots { Spot }
import ../scores

pub view StarCount(spot: Spot) {
  live count = stars_at(scores.entries, spot)

  <span class="stars" role="img" aria-label="{@count} of 3 stars">
    for i in 0..3 { <span class.won={i < @count}>"★"</span> }
  </span>
}

pub view Challenges(spot: Spot) {
  <ul class="challenges" aria-label="Stars to win here">
    for feat in Feat.all {
      is_won = has_star(scores.entries, spot, feat)
      <li class.won={is_won}>
        <span role="img" aria-label={if is_won { "Won" } else { "Not won yet" }}>
          "★"
        </span>
        <b>{feat.title}</b>
        <small>{feat.task}</small>
      </li>
    }
  </ul>
}
