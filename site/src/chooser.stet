// The menu, from which any dinner can be chosen.
import icons { Icon }
import widgets/dialog
import ./game
import ./menu { Dish }
import ./picture/dish_art { Plate }
import ./progress

pub view MenuButton() {
  var is_open = false
  live served = Dish.all.count(dish => progress.best_paces(dish) is not none)

  fn choose(dish: Dish) {
    if dish != game.dish { game.open(dish) }
    @is_open = false
  }

  <button aria-label="Menu" on.click={@is_open = true}>
    <Icon name={icons.book_open}/>"Menu"
    <span class="tally">"{@served}/{Dish.all.size}"</span>
  </button>
  if @is_open {
    <dialog.Dialog class="menu" aria-label="The menu" on.close={@is_open = false}>
      <header>
        <h2>"The menu"</h2>
        <button class="icon ghost" aria-label="Close" on.click={@is_open = false}>
          <Icon name={icons.x}/>
        </button>
      </header>
      <p>
        if @served == Dish.all.size {
          "Every door has opened. Compliments to the fitter!"
        } else {
          "They get harder as they go, but take them in any order."
        }
      </p>
      <ol>
        for dish in Dish.all { <li><Choice dish={dish} on.choose={choose(dish)}/></li> }
      </ol>
    </dialog.Dialog>
  }
}

view Choice(dish: Dish, on.choose) {
  live medal = progress.medal_for(dish)

  <button
    class="choice plain"
    data-medal={@medal.name}
    aria-current={if dish == game.dish { "true" }}
    autofocus={dish == game.dish}
    on.click={on.choose()}
  >
    <Plate dish={dish}/>
    <strong>"{dish.number()}. {dish.title}"</strong>
    <small>
      if @medal == :starred { <Icon name={icons.star} role="img" aria-label="Starred"/> }
      if progress.best_paces(dish) is some(paces) { "{paces} paces" } else { "Not served yet" }
    </small>
  </button>
}
