// Turns a dinner that has been worked out into a film of it, which ends at the first bump.
import ../picture/layout { Point, centre_of, degrees_for, degrees_inward, middle_of }
import ../rules/bumping { Bump }
import ../rules/dinner { Dinner }
import ../rules/grid { Cell, opposite }
import ../rules/kitchen { Kitchen }
import ../rules/room { Room }
import ../rules/scene { Scene, Step }
import ../rules/thing { Thing }
import ../rules/unit { Kind }
import ../rules/walking { Walk }
import ./contact { first_contact }
import ./film { Film, Frame }

const pace_seconds = 0.17
const swing_seconds = 0.6
const cooking_seconds = 0.6
const pause_seconds = 0.25

pub fn opening_frame(room: Room) -> Frame {
  Frame { cook: middle_of(room.doorway), heading: degrees_inward(room) }
}

// The cook is as the step before left them, facing its station with every door shut.
fn frame_before(kitchen: Kitchen, steps: [Step], index: Size) -> Frame {
  if index == 0 { return opening_frame(kitchen.room) }
  station = kitchen.units[steps[index - 1].station]
  heading = degrees_for(opposite(station.facing))
  Frame { step: index, cook: middle_of(station.front()), heading }
}

// It leaves out the steps before `from`, which must all have gone well.
pub fn film_of(kitchen: Kitchen, steps: [Step], dinner: Dinner, from: Size = 0) -> Film {
  var reel = Film(frame_before(kitchen, steps, from))
  for index in from..dinner.scenes.size {
    reel.add(0.1, frame => frame.step = index)
    add_scene(edit reel, kitchen, steps[index], dinner.scenes[index])
  }

  if dinner.failure is none { add_bow(edit reel, steps) }
  reel
}

fn add_scene(edit reel: Film, kitchen: Kitchen, step: Step, scene: Scene) {
  if scene.trouble is some(:unfitted(_)) { return add_puzzlement(edit reel, none) }

  station = kitchen.units[step.station]
  if scene.trouble is some(:no_way_to_station(blocked)) {
    if not kitchen.room.is_wall(station.front()) {
      return add_collision(edit reel, kitchen, blocked)
    }

    return add_puzzlement(edit reel, (centre_of(station) + middle_of(station.front())) / 2.0)
  }

  heading = degrees_for(opposite(station.facing))
  add_walk(edit reel, scene.approach)
  add_turn(edit reel, heading)
  if scene.trouble is some(:bumped(bumps)) { return add_bump(edit reel, kitchen, step.open, bumps) }

  reel.add(swing_seconds, frame => frame.doors = Map.of(step.open, kind => (kind, 1.0)))
  for index, route in scene.errands { add_errand(edit reel, kitchen, step.open[index], route) }
  if scene.trouble is some(:out_of_reach(kind, blocked)) {
    if blocked.route.size > 1 { return add_collision(edit reel, kitchen, blocked) }

    // There's only wall to reach from, so the bump is on the wall that the open unit faces.
    unit = kitchen.units[kind]
    return add_puzzlement(edit reel, just_inside(unit.front(), unit.front().moved(unit.facing)))
  }

  add_turn(edit reel, heading)
  reel.add(cooking_seconds, frame => frame.activity = :cooking)
  reel.add(swing_seconds / 2.0, frame => frame.doors = Map())
}

fn heading_of(way: Point) -> F64 { (-way.x).atan2(way.y).to_degrees() }

fn add_walk(edit reel: Film, route: [Cell]) {
  for cell in route[1..] { add_move(edit reel, middle_of(cell), pace_seconds) }
}

fn add_move(edit reel: Film, to: Point, seconds: F64) {
  reel.add(seconds, frame => {
    frame.heading = heading_of(to - frame.cook)
    frame.cook = to
    frame.activity = :walking
  })
}

fn add_turn(edit reel: Film, heading: F64) {
  reel.add(pause_seconds, frame => {
    frame.heading = heading
    frame.activity = :waiting
  })
}

fn add_errand(edit reel: Film, kitchen: Kitchen, kind: Kind, route: [Cell]) {
  add_walk(edit reel, route)
  add_turn(edit reel, heading_of(centre_of(kitchen.units[kind]) - reel.last().cook))
  reel.add(0.05, frame => frame.fetched_from = kind)
  add_walk(edit reel, route.reversed())
  reel.add(0.05, frame => frame.fetched_from = none)
}

// The cook sets off as planned, and runs into the first thing that's in the way.
fn add_collision(edit reel: Film, kitchen: Kitchen, blocked: Walk) {
  is_blocked =
    blocked.route.map(cell => blocked.in_the_way.any(thing => thing.is_on(kitchen, cell)))
  paces = 1 + (is_blocked[1..].find(true) else panic("nothing is in the way"))
  add_walk(edit reel, blocked.route[..paces])

  from = middle_of(blocked.route[paces - 1])
  way = middle_of(blocked.route[paces]) - from
  add_move(edit reel, from + way * 0.25, pace_seconds / 2.0)
  add_impact(edit reel, just_inside(blocked.route[paces - 1], blocked.route[paces]))
  reel.add(pause_seconds, frame => frame.cook = from)
}

// Where a bump is drawn on a cell that's met from its neighbour.
fn just_inside(from: Cell, cell: Cell) -> Point {
  middle_of(from) + (middle_of(cell) - middle_of(from)) * 0.55
}

fn add_bump(edit reel: Film, kitchen: Kitchen, open: [Kind], bumps: [Bump]) {
  touch = first_contact(kitchen, bumps)
  reel.add(swing_seconds * touch.time, frame => {
    for kind in open { frame.doors[kind] = touch.time }
    for (kind, openness) in touch.openness { frame.doors[kind] = openness }
  })

  add_impact(edit reel, touch.point)
}

fn add_impact(edit reel: Film, point: Point) {
  reel.add(0.05, frame => {
    frame.impact = point
    frame.activity = :dazed
  })
}

// There's nowhere to go, so the cook stays put.
fn add_puzzlement(edit reel: Film, point: Point?) {
  reel.add(pause_seconds, frame => {
    frame.impact = point
    frame.activity = :puzzled
  })
}

fn add_bow(edit reel: Film, steps: [Step]) {
  reel.add(pause_seconds, frame => {
    frame.step = steps.size
    frame.heading = 0.0
    frame.activity = :cheering
  })
}
