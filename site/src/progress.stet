// Keeps the save in the browser's storage, and the same in every tab.
import storage
import ./game
import ./menu { Dish }
import ./rules/unit { Unit }
import ./save { Saved, read_save }

live store =
  storage.slot("every-door", Saved {}, from_text: read_save, on.outside_change: game.catch_up())

pub type Medal = unserved | served | starred

pub fn latest() -> Dish { @store.value.latest }

pub fn layout_of(dish: Dish) -> List<Unit> { @store.value.played(:dish(dish)).layout }

pub fn best_paces(dish: Dish) -> Int? { @store.value.played(:dish(dish)).best_paces }

pub fn medal_for(dish: Dish) -> Medal {
  paces = best_paces(dish) else return :unserved
  if paces <= dish.puzzle().chefs_paces() { :starred } else { :served }
}

pub fn record_visit(dish: Dish) { @store.change(saved => saved.record_visit(:dish(dish))) }

pub fn record_layout(dish: Dish, units: [Unit]) {
  @store.change(saved => saved.record_layout(:dish(dish), units))
}

pub fn record_dinner(dish: Dish, paces: Int) {
  @store.change(saved => saved.record_dinner(:dish(dish), paces))
}
