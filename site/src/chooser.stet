// The menu, from which any dinner can be chosen.
import icons { Icon }
import widgets/dialog
import ./drafting
import ./game
import ./menu { Dish, Pick }
import ./picture/dish_art { Plate }
import ./progress
import ./rules/design { Design }
import ./sharing
import ./toolbar { Tool }

pub view MenuButton() {
  var is_open = false
  live served = Dish.all.count(dish => progress.best_paces(:dish(dish)) is not none)

  fn choose(pick: Pick) {
    if pick != game.pick { game.open(pick) }
    @is_open = false
  }

  <button aria-label="Menu" on.click={@is_open = true}>
    <Icon name={icons.book_open}/>"Menu"
    <span class="tally">"{@served}/{Dish.all.size}"</span>
  </button>
  if @is_open {
    <dialog.Dialog class="menu" aria-label="The menu" on.close={@is_open = false}>
      <header>
        <h2>"The menu"</h2>
        <button class="icon ghost" aria-label="Close" on.click={@is_open = false}>
          <Icon name={icons.x}/>
        </button>
      </header>
      <p>
        if @served == Dish.all.size {
          "Every door has opened. Compliments to the fitter!"
        } else {
          "They get harder as they go, but take them in any order."
        }
      </p>
      <Designing on.choose={choose(value)}/>
      <ol>
        for dish in Dish.all {
          <li><Choice pick={:dish(dish)} on.choose={choose(:dish(dish))}/></li>
        }
      </ol>
      if not progress.own_dinners().is_empty() {
        <h3>"Your dinners"</h3>
        <ol class="own" tabindex="-1">
          for dinner in progress.own_dinners() key dinner {
            <OwnDinner dinner={dinner} on.choose={choose(value)}/>
          }
        </ol>
      }
    </dialog.Dialog>
  }
}

view Designing(on.choose: Pick) {
  var is_starting = false

  action start(design: Design) {
    skip if running

    if await drafting.start(design) { await on.choose(:draft) }
  }

  <div class="row designing">
    <button aria-expanded={@is_starting} on.click={@is_starting = not @is_starting}>
      <Icon name={icons.pencil_ruler}/>"Design a dinner"
    </button>
    if @is_starting {
      <button class="primary" on.click={start(Design.blank())}>"Start blank"</button>
      if game.draft is none {
        <button
          class="primary"
          on.click={start(Design.of(game.pick.title(), game.puzzle, game.kitchen))}
        >
          "Start from {game.pick.title()}"
        </button>
      }
    }
    if progress.has(:draft) {
      <button on.click={on.choose(:draft)}>"Back to the draft"</button>
    }
  </div>
}

view OwnDinner(dinner: Design, on.choose: Pick) {
  action copy_to_draft() {
    skip if running

    puzzle = dinner.puzzle()
    kitchen = puzzle.kitchen_with(progress.layout_of(:own(dinner)))
    if await drafting.start(Design.of(dinner.title, puzzle, kitchen)) { await on.choose(:draft) }
  }

  <li>
    <Choice pick={:own(dinner)} on.choose={on.choose(:own(dinner))}/>
    <div role="group" aria-label={dinner.title}>
      <Tool label="Copy link" icon={icons.link} on.click={sharing.copy_link(dinner)}/>
      <Tool label="Copy to the draft" icon={icons.pencil_ruler} on.click={copy_to_draft()}/>
      <Tool label="Delete this dinner" icon={icons.trash_2} on.click={drafting.delete(dinner)}/>
    </div>
  </li>
}

view Choice(pick: Pick, on.choose) {
  live medal = progress.medal_for(pick)

  <button
    class="choice plain"
    data-medal={@medal.name}
    aria-current={if pick == game.pick { "true" }}
    autofocus={pick == game.pick}
    on.click={on.choose()}
  >
    <Plate pick={pick}/>
    <strong dir="auto">
      if pick is :dish(dish) { "{dish.number()}. " }
      {pick.title()}
    </strong>
    <small>
      if @medal == :starred { <Icon name={icons.star} role="img" aria-label="Starred"/> }
      if progress.best_paces(pick) is some(paces) { "{paces} paces" } else { "Not served yet" }
    </small>
  </button>
}
