// The recipe card.
import icons { Icon }
import ./game
import ./menu { Dish, tip_for }
import ./picture/unit_art { icon_for }
import ./rules/scene { Step }
import ./rules/unit { Kind }
import ./service
import ./spotlight

pub view Recipe() {
  <section class="recipe" aria-label="Recipe">
    <hgroup>
      <p>"Dinner {game.dish.number()} of {Dish.all.size}"</p>
      <h2>{game.dish.title}</h2>
    </hgroup>
    <p class="tip">{tip_for(game.dish)}</p>
    <ol>
      for index, step in game.puzzle.steps key index { <StepRow index={index} step={step}/> }
    </ol>
  </section>
}

type Progress = to_do | doing | done | blocked

fn progress_of(index: Int) -> Progress {
  current = service.current_step else return :to_do
  if index != current {
    return if index < current { :done } else { :to_do }
  }

  if service.outcome is none { :doing } else { :blocked }
}

view StepRow(index: Int, step: Step) {
  live progress = progress_of(index)

  <li>
    <button
      class="step plain"
      data-progress={@progress.name}
      aria-pressed={spotlight.pinned == index}
      on.click={spotlight.toggle_pin(index)}
      on.pointerenter={if not event.touch { spotlight.hover(index) }}
      on.pointerleave={spotlight.hover(none)}
    >
      <span class="step-number">
        match @progress {
          :done => <Icon name={icons.check} role="img" aria-label="Done"/>
          :blocked => <Icon name={icons.x} role="img" aria-label="Blocked"/>
          else => "{index + 1}"
        }
      </span>
      <strong>{step.words}</strong>
      <span class="needs">
        "Stand at " <Chip kind={step.station}/> " and open "
        for position, kind in step.open key position {
          if position > 0 { " + " }
          <Chip kind={kind}/>
        }
      </span>
    </button>
  </li>
}

view Chip(kind: Kind) {
  <span class="unit-chip" data-kind={kind.name}><Icon name={icon_for(kind)}/>{kind.label}</span>
}
