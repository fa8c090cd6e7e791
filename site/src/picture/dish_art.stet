// A finished dish, on its plate.
import icons { Drawing, Icon }
import ../menu { Dish }

fn icon_for(dish: Dish) -> Drawing {
  match dish {
    :toast => icons.sandwich
    :souffle => icons.egg_fried
    :pancakes => icons.layers
    :soup => icons.soup
    :fish_pie => icons.fish
    :cake => icons.cake
    :roast => icons.ham
    :alaska => icons.dessert
    :pizza => icons.pizza
    :feast => icons.hand_platter
  }
}

pub view Plate(dish: Dish) {
  <span class="plate"><Icon name={icon_for(dish)}/></span>
}
