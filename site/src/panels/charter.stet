// The goals, and the verdict on them when the years are over.
import icons { Icon }
import ../format
import ../game
import ../rules/goals { Goal }
import ./top_bar

table verdict(stars: Int) -> Str {
  0    => "The candle makers have nothing to fear from you."
  1    => "It’s a respectable little company."
  2    => "They’ll name a street after you."
  else => "The valley can be seen from space."
}

pub view Charter() {
  live stars = Goal.all.count(goal => goal.is_met(game.outlook.now(), game.company.cash))
  live is_over = game.company.is_finished()

  <section class="panel charter" class.ended={@is_over} aria-label="Goals">
    if @is_over {
      <h2>"Thirty years on"</h2>
      <div class="stars" role="img" aria-label="{@stars} of 3 stars">
        for i in 0..3 {
          <span class.earned={i < @stars}><Icon name={icons.star}/></span>
        }
      </div>
      <p class="verdict" role="status">{verdict(@stars)}</p>
    } else {
      <h2>"Goals for year 30"</h2>
    }
    <ul>
      for goal in Goal.all { <Progress goal={goal}/> }
    </ul>
    if @is_over {
      <button class="primary" on.click={top_bar.ask_to_start_over()}>"Play again"</button>
    }
  </section>
}

view Progress(goal: Goal) {
  live reached = goal.progress(game.outlook.now(), game.company.cash)

  <li class.met={@reached >= goal.target}>
    <span>{goal.title}</span>
    <span class="tally">"{figure(goal, @reached)} of {figure(goal, goal.target)}"</span>
    <progress aria-label={goal.title} max={goal.target} value={max(0, @reached)}></progress>
  </li>
}

fn figure(goal: Goal, amount: Int) -> Text {
  if goal == :fortune { format.money(amount) } else { format.count(amount) }
}
