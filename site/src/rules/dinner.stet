// A whole recipe, acted out as far as its first blocked step.
import ./grid { Cell }
import ./kitchen { Kitchen }
import ./scene { Scene, Step, Trouble, act_out, can_be_done, is_to_blame, standing_place }

pub data Failure { step: Size, trouble: Trouble }

// There's a scene for each step that was begun.
pub data Dinner { scenes: List<Scene>, failure: Failure? }

// The cook comes in by the doorway, and starts each later step where the one before was done.
fn starting_place(kitchen: Kitchen, steps: [Step], index: Int) -> Cell {
  if index == 0 { return kitchen.room.doorway }
  standing_place(kitchen, steps[index - 1]) else kitchen.room.doorway
}

spec fn goes_well(kitchen: Kitchen, steps: [Step], index: Int) -> Bool {
  0 <= index < steps.size
    and can_be_done(kitchen, starting_place(kitchen, steps, index), steps[index])
}

spec fn is_scene_of(kitchen: Kitchen, steps: [Step], index: Int, scene: Scene) -> Bool {
  0 <= index < steps.size
    and scene == act_out(kitchen, starting_place(kitchen, steps, index), steps[index])
}

pub fn cook(kitchen: Kitchen, steps: [Step]) -> Dinner {
  // Dinner is served only if every step can be done.
  claim if result.failure is none {
    every i in 0..steps.size { goes_well(kitchen, steps, i) }
  }

  // A failure names a step that's blocked, no earlier step is, and something is blamed for it.
  claim if result.failure is some(failure) {
    failure.step < steps.size
      and not goes_well(kitchen, steps, failure.step)
      and (every i in 0..failure.step { goes_well(kitchen, steps, i) })
      and not failure.trouble.things().is_empty()
      and is_to_blame(
        kitchen,
        starting_place(kitchen, steps, failure.step),
        steps[failure.step],
        failure.trouble,
      )
  }

  claim result.scenes.size
    == if result.failure is some(failure) { failure.step + 1 } else { steps.size }

  // Each scene acts out its own step, and only the last can have trouble, which is the failure's.
  claim every i, scene in result.scenes { is_scene_of(kitchen, steps, i, scene) }
  claim every i, scene in result.scenes {
    scene.trouble == if result.failure?.step == i { result.failure?.trouble } else { none }
  }

  // The cook comes in by the doorway, and never jumps between one step and the next.
  claim every i, scene in result.scenes {
    scene.approach.first()
      == if i == 0 { some(kitchen.room.doorway) } else { result.scenes[i - 1].approach.last() }
  }

  var scenes = List<Scene>()
  for index, step in steps {
    invariant scenes.size == index
    invariant every i, scene in scenes {
      is_scene_of(kitchen, steps, i, scene) and scene.trouble is none
    }

    invariant every i, scene in scenes {
      scene.approach.first() == starting_place(kitchen, steps, i)
    }

    invariant every i, scene in scenes {
      scene.approach.last() == starting_place(kitchen, steps, i + 1)
    }

    scene = act_out(kitchen, starting_place(kitchen, steps, index), step)
    scenes.push(scene)
    if scene.trouble is some(trouble) {
      return Dinner { scenes, failure: Failure { step: index, trouble } }
    }
  }

  Dinner { scenes, failure: none }
}

// Works out the whole dinner, since the kitchen may have changed under the steps that are skipped,
// and returns it with the first step to act out.
pub fn cook_from(kitchen: Kitchen, steps: [Step], asked: Size) -> (Dinner, Size) {
  require asked < steps.size

  // Wherever the cook carries on from, the verdict and the paces are those of the whole recipe.
  claim result.0 == cook(kitchen, steps)

  // No blocked step is ever skipped, and no step that works is shown before the one asked for.
  claim every i in 0..result.1 { goes_well(kitchen, steps, i) }
  claim result.1 == asked or (result.1 < asked and not goes_well(kitchen, steps, result.1))

  // There's a scene to begin with, and it starts where the step before is done.
  claim result.1 < result.0.scenes.size
    and result.0.scenes[result.1].approach.first() == starting_place(kitchen, steps, result.1)

  dinner = cook(kitchen, steps)
  first = min(asked, dinner.failure?.step else asked)
  (dinner, first)
}

pub fn Dinner.paces(self) -> Int { @scenes.sum(scene => scene.paces()) }
