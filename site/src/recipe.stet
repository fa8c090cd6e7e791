// The recipe card.
import icons { Icon }
import ./game
import ./menu { Dish, tip_for }
import ./picture/unit_art { icon_for }
import ./rules/scene { Step }
import ./rules/unit { Kind }
import ./service
import ./sharing
import ./spotlight

pub view Recipe() {
  <section class="recipe" aria-label="Recipe">
    <header>
      <hgroup>
        <p>
          if game.pick is :dish(dish) {
            "Dinner {dish.number()} of {Dish.all.size}"
          } else {
            "Your dinners"
          }
        </p>
        <h2 dir="auto">{game.pick.title()}</h2>
      </hgroup>
      <StepNumbers/>
    </header>
    <Scroller key={game.pick}>
      if game.pick is :dish(dish) { <p class="tip">{tip_for(dish)}</p> }
      if game.pick is :own(dinner) {
        <p class="tip">
          <button class="small" on.click={sharing.copy_link(dinner)}>
            <Icon name={icons.link}/>"Copy link"
          </button>
        </p>
      }
      <ol>
        for index, step in game.puzzle.steps key index {
          <li><StepRow index={index} step={step}/></li>
        }
      </ol>
    </Scroller>
  </section>
}

// A phone may have room for only one step, so each has a button that brings it up.
pub view StepNumbers() {
  fn show(index: Int) {
    spotlight.toggle_pin(index)
    Window.scroll_into_view("step-{index}")
  }

  <div class="step-numbers" role="group" aria-label="Show a step">
    for index in 0..game.puzzle.steps.size {
      <button
        class="step-number plain"
        data-progress={progress_of(index).name}
        aria-label="Step {index + 1}"
        aria-pressed={spotlight.pinned == index}
        on.click={show(index)}
      >
        "{index + 1}"
      </button>
    }
  </div>
}

// On a phone this takes what room the kitchen leaves. The unseen copies of the steps lie on top of
// each other behind it, so that it's never shorter than the tallest.
pub view Scroller(children: view()) {
  <div class="scroller">
    <div class="scrolled">children()</div>
    for index, step in game.puzzle.steps key index {
      <div class="step-gauge" aria-hidden="true">
        <span class="step-number"></span>
        <Instructions step={step}/>
      </div>
    }
  </div>
}

type Progress = to_do | doing | done | blocked

fn progress_of(index: Int) -> Progress {
  current = service.current_step else return :to_do
  if index != current {
    return if index < current { :done } else { :to_do }
  }

  if service.outcome is none { :doing } else { :blocked }
}

pub view StepRow(index: Int, step: Step) {
  live progress = progress_of(index)

  <button
    id="step-{index}"
    class="step plain"
    data-progress={@progress.name}
    aria-pressed={spotlight.pinned == index}
    on.click={spotlight.toggle_pin(index)}
    on.pointerenter={if not event.touch { spotlight.hover(index) }}
    on.pointerleave={spotlight.hover(none)}
  >
    <span class="step-number">
      match @progress {
        :done => <Icon name={icons.check} role="img" aria-label="Done"/>
        :blocked => <Icon name={icons.x} role="img" aria-label="Blocked"/>
        else => "{index + 1}"
      }
    </span>
    <Instructions step={step}/>
  </button>
}

view Instructions(step: Step) {
  <strong dir="auto">{step.words}</strong>
  <span class="needs">
    "Stand at " <Chip kind={step.station}/> " and open "
    for position, kind in step.open key position {
      if position > 0 { " + " }
      <Chip kind={kind}/>
    }
  </span>
}

pub view Chip(kind: Kind) {
  <span class="unit-chip" data-kind={kind.name}><Icon name={icon_for(kind)}/>{kind.label}</span>
}
