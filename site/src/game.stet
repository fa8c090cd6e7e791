// The dinner that's being planned.
import ./menu { Dish }

pub var dish = Dish.toast
pub live puzzle = @dish.puzzle()
pub var kitchen = @puzzle.kitchen_with([])

pub fn open(chosen: Dish) {
  @dish = chosen
  @kitchen = @puzzle.kitchen_with([])
}
