// The recipe card.
import icons { Icon }
import ./game
import ./menu { Dish, tip_for }
import ./picture/unit_art { icon_for }
import ./rules/scene { Step }
import ./rules/unit { Kind }

pub view Recipe() {
  <section class="recipe" aria-label="Recipe">
    <hgroup>
      <p>"Dinner {game.dish.number()} of {Dish.all.size}"</p>
      <h2>{game.dish.title}</h2>
    </hgroup>
    <p class="tip">{tip_for(game.dish)}</p>
    <ol>
      for index, step in game.puzzle.steps key index { <StepRow index={index} step={step}/> }
    </ol>
  </section>
}

view StepRow(index: Int, step: Step) {
  <li class="step">
    <span class="step-number">{index + 1}</span>
    <strong>{step.words}</strong>
    <span class="needs">
      "Stand at " <Chip kind={step.station}/> " and open "
      for kind in step.open { <Chip kind={kind}/> " " }
    </span>
  </li>
}

view Chip(kind: Kind) {
  <span class="unit-chip" data-kind={kind.name}><Icon name={icon_for(kind)}/>{kind.label}</span>
}
