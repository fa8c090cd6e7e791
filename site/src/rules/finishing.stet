// What a draft needs before it can be cooked, and before it can be finished.
import ./design { Design, is_written, max_title }
import ./dinner { Failure, cook }
import ./grid { Cell }
import ./unit { Kind }

pub type Lack = title | steps | way_to(List<Cell>) | fitting(List<Kind>) | service(Failure)

pub fn lacking_to_cook(draft: Design) -> List<Lack> {
  var lacks = List<Lack>()
  if draft.steps.is_empty() { lacks.push(:steps) }
  cut_off = draft.room.cut_off()
  if not cut_off.is_empty() { lacks.push(:way_to(cut_off)) }
  lacks
}

pub fn lacking_to_finish(draft: Design) -> List<Lack> {
  var lacks = lacking_to_cook(draft)

  // This tries the very kitchen that the finished dinner's hints would lead to.
  puzzle = draft.puzzle()
  chefs = puzzle.kitchen_with(puzzle.answer)
  waiting = chefs.waiting(draft.kinds)
  if not waiting.is_empty() { lacks.push(:fitting(waiting)) }
  if lacks.is_empty() and cook(chefs, puzzle.steps).failure is some(failure) {
    lacks.push(:service(failure))
  }

  if not is_written(draft.title, max_title) { lacks.push(:title) }
  lacks
}

// Whether Finish could have made it. Nothing else gets into the menu, from a link or from a save.
pub fn is_finished(dinner: Design) -> Bool {
  dinner.is_sound() and lacking_to_finish(dinner).is_empty()
}
