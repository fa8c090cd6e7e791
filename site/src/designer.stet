// The card that the draft is edited on, in place of the recipe.
import ./game
import ./recipe { Scroller, StepNumbers, StepRow }

pub view Designer() {
  <section class="recipe designer" aria-label="Your draft">
    <header>
      <hgroup><h2>"Your draft"</h2></hgroup>
      <StepNumbers/>
    </header>
    <Scroller>
      <ol>
        for index, step in game.puzzle.steps key index {
          <li><StepRow index={index} step={step}/></li>
        }
      </ol>
    </Scroller>
  </section>
}
