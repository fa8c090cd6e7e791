// One step of a recipe. The cook walks to a station with every door shut, the step's doors swing
// open together, and the cook goes to each of them and back. Then they shut again.
import json { Json }
import ./bumping { Bump, bumps }
import ./grid { Cell }
import ./kitchen { Kitchen }
import ./route { can_reach }
import ./swing { swing_of }
import ./thing { Thing, door_of, solid_things }
import ./unit { Kind }
import ./walking { Walk, free_cells, is_safe_walk, walk }

pub data Step { words: Text, station: Kind, open: List<Kind> }
pub Step is Json

// These are in the order in which the cook would meet them.
pub type Trouble =
  | unfitted(List<Kind>)
  | no_way_to_station(Walk)
  | bumped(List<Bump>)
  | out_of_reach(Kind, Walk)

pub fn Trouble.things(self) -> List<Thing> {
  claim every thing: Thing {
    result.has(thing) == match self {
      :unfitted(kinds) => thing is :unit(kind) and kinds.has(kind)
      :no_way_to_station(blocked) | :out_of_reach(_, blocked) => blocked.in_the_way.has(thing)
      :bumped(hit) => any bump in hit { bump.against == thing }
    }
  }

  match self {
    :unfitted(kinds) => kinds.map(kind => Thing.unit(kind))
    :no_way_to_station(blocked) | :out_of_reach(_, blocked) => blocked.in_the_way
    :bumped(hit) => hit.map(bump => bump.against)
  }
}

// The unit is in the way, open or shut, or it's one whose door hits something.
pub fn Trouble.involves(self, kind: Kind) -> Bool {
  claim result
    == (@things().has(:unit(kind))
      or @things().has(:door(kind))
      or (self is :bumped(hit) and any bump in hit { bump.door == kind }))

  if self is :bumped(hit) and hit.any(bump => bump.door == kind) { return true }
  @things().any(thing => thing == Thing.unit(kind) or thing == Thing.door(kind))
}

// The walks that the cook finishes. `errands` has one for each of the step's doors, in order, and
// stops short if there's trouble.
pub data Scene { approach: List<Cell>, errands: List<List<Cell>> = [], trouble: Trouble? = none }

pub fn standing_place(kitchen: Kitchen, step: Step) -> Cell? {
  kitchen.units.get(step.station).map(station => station.front())
}

fn reaching_cells(kitchen: Kitchen, kind: Kind) -> List<Cell> {
  // The claims on errands share this, so it's tied to the cells that swing.stet proves right.
  claim kitchen.units.get(kind) is some(unit)
    and swing_of(unit) is some(swing)
    and result == swing.reaching_cells()

  door = door_of(kitchen, kind) else panic("a recipe opens a unit that has no door")
  door.reaching_cells()
}

// This is the rule of the game, for a cook who is at `start` when the step begins.
pub spec fn can_be_done(kitchen: Kitchen, start: Cell, step: Step) -> Bool {
  opaque

  place = standing_place(kitchen, step) else return false
  (every kind in step.open { kitchen.units.has(kind) })
    and can_approach(kitchen, start, place)
    and bumps(kitchen, step.open, place).is_empty()
    and every kind in step.open { can_fetch(kitchen, place, step.open, kind) }
}

spec fn can_approach(kitchen: Kitchen, start: Cell, place: Cell) -> Bool {
  can_reach(start, [place], free_cells(kitchen, solid_things([])))
}

spec fn can_fetch(kitchen: Kitchen, place: Cell, open: [Kind], kind: Kind) -> Bool {
  can_reach(place, reaching_cells(kitchen, kind), free_cells(kitchen, solid_things(open)))
}

// The trouble is the first that the cook meets in this step, and leaves out nothing of its kind.
pub spec fn is_to_blame(kitchen: Kitchen, start: Cell, step: Step, trouble: Trouble) -> Bool {
  opaque

  if trouble is :unfitted(kinds) {
    return every kind: Kind {
      kinds.has(kind)
        == ((kind == step.station or step.open.has(kind)) and not kitchen.units.has(kind))
    }
  }

  place = standing_place(kitchen, step) else return false
  (every kind in step.open { kitchen.units.has(kind) }) and match trouble {
    :unfitted(_) => false
    :no_way_to_station(blocked) => blocked == walk(kitchen, [], start, [place])
    :bumped(hit) => can_approach(kitchen, start, place) and hit == bumps(kitchen, step.open, place)
    :out_of_reach(kind, blocked) => can_approach(kitchen, start, place)
      and bumps(kitchen, step.open, place).is_empty()
      and is_first_out_of_reach(kitchen, place, step.open, kind)
      and blocked == walk(kitchen, step.open, place, reaching_cells(kitchen, kind))
  }
}

spec fn is_first_out_of_reach(kitchen: Kitchen, place: Cell, open: [Kind], kind: Kind) -> Bool {
  any i in 0..open.size {
    open[i] == kind
      and not can_fetch(kitchen, place, open, kind)
      and every earlier in 0..i { can_fetch(kitchen, place, open, open[earlier]) }
  }
}

// The cook gets from the start to the station, unless the trouble comes before that.
spec fn has_right_approach(kitchen: Kitchen, start: Cell, step: Step, scene: Scene) -> Bool {
  opaque

  if scene.trouble is some(:unfitted(_) | :no_way_to_station(_)) {
    return scene.approach == [start]
  }

  standing_place(kitchen, step) is some(place)
    and is_safe_walk(kitchen, [], start, [place], scene.approach)
}

// There's an errand for each door in turn, up to any that's out of reach.
spec fn has_right_errands(kitchen: Kitchen, step: Step, scene: Scene) -> Bool {
  opaque

  done = scene.errands.size
  is_complete = match scene.trouble {
    none => done == step.open.size
    some(:out_of_reach(kind, _)) => step.open.get(done) == kind
    else => return done == 0
  }

  is_complete
    and standing_place(kitchen, step) is some(place)
    and are_errands(kitchen, place, step.open, scene.errands)
}

// Each leads from the station to its own door, and keeps clear of all the doors that are open.
spec fn are_errands(kitchen: Kitchen, place: Cell, open: [Kind], errands: [List<Cell>]) -> Bool {
  errands.size <= open.size and every i, errand in errands {
    is_safe_walk(kitchen, open, place, reaching_cells(kitchen, open[i]), errand)
  }
}

pub fn act_out(kitchen: Kitchen, start: Cell, step: Step) -> Scene {
  claim (result.trouble is none) == can_be_done(kitchen, start, step)
  claim if result.trouble is some(trouble) {
    not trouble.things().is_empty() and is_to_blame(kitchen, start, step, trouble)
  }

  // Whatever happens, the cook never jumps, or walks through a wall, a unit or an open door.
  claim has_right_approach(kitchen, start, step, result)
  claim has_right_errands(kitchen, step, result)

  unfitted = ([step.station] + step.open).filter(kind => not kitchen.units.has(kind))
  if not unfitted.is_empty() {
    return Scene { approach: [start], trouble: :unfitted(unfitted) }
  }

  place = kitchen.units[step.station].front()
  approach = walk(kitchen, [], start, [place])
  if not approach.in_the_way.is_empty() {
    return Scene { approach: [start], trouble: :no_way_to_station(approach) }
  }

  hit = bumps(kitchen, step.open, place)
  if not hit.is_empty() {
    return Scene { approach: approach.route, trouble: :bumped(hit) }
  }

  (errands, trouble) = run_errands(kitchen, place, step.open)
  Scene { approach: approach.route, errands, trouble }
}

fn run_errands(kitchen: Kitchen, place: Cell, open: [Kind]) -> (List<List<Cell>>, Trouble?) {
  claim are_errands(kitchen, place, open, result.0)
  claim if result.1 is none { result.0.size == open.size }
  claim (result.1 is none) == every kind in open { can_fetch(kitchen, place, open, kind) }
  claim if result.1 is some(trouble) {
    trouble is :out_of_reach(kind, blocked)
      and open.get(result.0.size) == kind
      and is_first_out_of_reach(kitchen, place, open, kind)
      and not blocked.in_the_way.is_empty()
      and blocked == walk(kitchen, open, place, reaching_cells(kitchen, kind))
  }

  var errands = List<List<Cell>>()
  for index, kind in open {
    invariant errands.size == index and are_errands(kitchen, place, open, errands)
    invariant every earlier in 0..index { can_fetch(kitchen, place, open, open[earlier]) }

    errand = walk(kitchen, open, place, reaching_cells(kitchen, kind))
    if not errand.in_the_way.is_empty() { return (errands, :out_of_reach(kind, errand)) }
    errands.push(errand.route)
  }

  (errands, none)
}

// The cook comes back from each errand by the way they went.
pub fn Scene.paces(self) -> Int {
  @approach.size - 1 + @errands.sum(route => 2 * (route.size - 1))
}
