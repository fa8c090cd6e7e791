// What the browser remembers: each kitchen as it was left, and the fewest paces for each dinner.
import json { Json }
import storage
import ./game
import ./menu { Dish }
import ./rules/unit { Unit }

data Saved {
  latest: Dish = :toast,
  layouts: Map<Dish, List<Unit>> = Map(),
  best_paces: Map<Dish, Int> = Map(),
}

Saved is Json

live store = storage.slot("every-door", Saved {}, on.outside_change: game.catch_up())

pub type Medal = unserved | served | starred

pub fn latest() -> Dish { @store.value.latest }

pub fn layout_of(dish: Dish) -> List<Unit> { @store.value.layouts.get(dish) else [] }

pub fn best_paces(dish: Dish) -> Int? { @store.value.best_paces.get(dish) }

pub fn medal_for(dish: Dish) -> Medal {
  paces = best_paces(dish) else return :unserved
  if paces <= dish.puzzle().chefs_paces() { :starred } else { :served }
}

pub fn record_visit(dish: Dish) { @store.change(saved => saved.latest = dish) }

pub fn record_layout(dish: Dish, units: [Unit]) {
  @store.change(saved => saved.layouts[dish] = units)
}

pub fn record_dinner(dish: Dish, paces: Int) {
  @store.change(saved => saved.best_paces[dish] = min(paces, saved.best_paces.get(dish) else paces))
}
