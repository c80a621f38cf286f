// The three goals, each of which earns a star.
import icons { Icon }
import ../rules/game { Game }
import ../rules/review { Goal }

pub view Goals(game: Game) {
  <ul class="goals" aria-label="Goals">
    for goal in Goal.all {
      is_earned = game.is_over() and review.is_met(game, goal)
      <li>
        <Star is_earned={is_earned}/>
        <span>{review.wording(goal, game.call.par)}</span>
        if game.is_over() {
          <b class.missed={not is_earned}>{review.tally(game, goal)}</b>
        }
      </li>
    }
  </ul>
}

pub view Star(is_earned: Bool) {
  <span class="star" class.earned={is_earned}><Icon name={icons.star}/></span>
}
