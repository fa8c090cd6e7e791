// The Cook button, and what came of pressing it.
import icons { Icon }
import ./drafting
import ./game
import ./picture/dish_art { Plate }
import ./rules/dinner { Failure }
import ./rules/score { Rating, rate }
import ./selection
import ./service
import ./show/projector
import ./words { explain, explain_waiting }

fn cook_or_skip() {
  selection.select(none)
  if service.serve.running { projector.skip() } else { service.serve() }
}

fn carry_on() {
  selection.select(none)
  service.carry_on()
}

pub view Verdict() {
  <div class="verdict">
    <div role="status">
      if service.objection is some(objection) {
        <div class="report blocked">
          <strong>{objection.heading}</strong>
          <Details>{objection.reasons.join(" ")}</Details>
        </div>
      } else if service.outcome is some(result) {
        if result.failure is some(failure) {
          <Blocked failure={failure}/>
        } else {
          <Served paces={result.paces()}/>
        }
      }
    </div>
    <div class="verdict-buttons">
      <button class.primary={not service.is_solved} on.click={cook_or_skip()}>
        if service.serve.running {
          <Icon name={icons.fast_forward}/>"Skip to the end"
        } else {
          <Icon name={icons.chef_hat}/>
          if service.outcome is none { "Cook" } else { "Cook again" }
        }
      </button>
      if service.offer is some(step) {
        <button class="carry-on" disabled={service.serve.running} on.click={carry_on()}>
          "Carry on from step {step + 1}"
        </button>
      }
      if game.draft is not none {
        <button class.primary={service.is_solved} on.click={drafting.finish()}>
          <Icon name={icons.check}/>"Finish"
        </button>
      } else if service.is_solved and game.pick is :dish(dish) and dish.next() is some(next) {
        <button class="primary" on.click={game.open(:dish(next))}>
          "Next dinner"<Icon name={icons.arrow_right}/>
        </button>
      }
    </div>
  </div>
}

// On a phone the paragraph may be squeezed, and its words then run on below it, to be scrolled to.
view Details(children: view()) {
  <p><span>children()</span></p>
}

view Blocked(failure: Failure) {
  step = game.puzzle.steps.get(failure.step) else return

  <div class="report blocked">
    <strong>"Stopped at step {failure.step + 1}: {step.words}"</strong>
    <Details>{explain(step, failure.trouble).join(" ")}</Details>
  </div>
}

view Served(paces: Int) {
  live par = game.puzzle.chefs_paces()

  // The draft has no chef to be rated against.
  live rating: Rating? = if service.is_solved and game.draft is none {
    rate(paces, @par)
  } else {
    none
  }

  <div class="report served" class.starred={@rating?.earns_star else false}>
    <Plate pick={game.pick}/>
    <strong>"Dinner is served, in {paces} paces!"</strong>
    <Details>
      match @rating {
        some(:beats_chef) => "That beats the chef's {@par}, and earns a star."
        some(:matches_chef) => "That's as brisk as the chef's own kitchen, and earns a star."
        some(:trails_chef) => "The chef's kitchen takes {@par}. Match that for a star."
        none if service.is_solved => "Finish now, and this becomes the chef's kitchen."
        none => "It doesn't count until the whole delivery is fitted. {explain_waiting(game.waiting)}"
      }
    </Details>
  </div>
}
