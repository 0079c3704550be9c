// What the game has cost so far, against par.
import ../rules/game { Game }

pub view Score(game: Game) {
  live par = game.survey.commission.par()

  <div class="score">
    <p class="total"><b>"Cost {game.cost()}"</b> <span>" Par {@par}"</span></p>
    <div class="tally" aria-hidden="true">
      for i in 0..max(@par, game.cost()) {
        <span class.spent={i < game.cost()} class.over={i >= @par}></span>
      }
    </div>
    <p class="items">{itemize(game)}</p>
  </div>
}

fn itemize(game: Game) -> Text {
  var items: List<Text> = [game.survey.readings().size.with_noun("reading", "readings")]
  if not game.corrections.is_empty() {
    items.push(game.corrections.size.with_noun("wrong answer", "wrong answers"))
  }

  if game.hints > 0 { items.push(game.hints.with_noun("hint", "hints")) }
  if game.lanterns > 0 { items.push(game.lanterns.with_noun("lantern", "lanterns")) }
  items.join(" + ")
}
