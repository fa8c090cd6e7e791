// A finished dish, on its plate.
import icons { Drawing, Icon }
import ../menu { Pick }
import ./layout { TrayPlan }

fn icon_for(pick: Pick) -> Drawing {
  :dish(dish) = pick else return icons.utensils_crossed
  match dish {
    :toast => icons.sandwich
    :souffle => icons.egg_fried
    :pancakes => icons.layers
    :soup => icons.soup
    :fish_pie => icons.fish
    :cake => icons.cake
    :roast => icons.ham
    :alaska => icons.dessert
    :pizza => icons.pizza
    :feast => icons.hand_platter
  }
}

pub view Plate(pick: Pick) {
  <span class="plate"><Icon name={icon_for(pick)}/></span>
}

// The plates that slide onto the tray when dinner is served.
pub view Servings(pick: Pick, tray: TrayPlan) {
  live middle = tray.corner + tray.size / 2.0

  <g class="servings" transform="translate({@middle.x} {@middle.y + 5.0})" aria-hidden="true">
    for place in -2..=2 {
      <g transform="translate({place * 64} 0)">
        <g class="serving" style.animation-delay="{(2 - place) * 90}ms">
          <circle r="26"/>
          <circle r="21"/>
          <Icon name={icon_for(pick)} x="-13" y="-13" width="26" height="26"/>
        </g>
      </g>
    }
  </g>
}
