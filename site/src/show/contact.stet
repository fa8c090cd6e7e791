// Works out where swinging doors first touch something, so that the picture can stop just there.
import ../picture/layout { Point, middle_of }
import ../rules/bumping { Bump }
import ../rules/kitchen { Kitchen }
import ../rules/swing { Spot, Swing, cell_size, spot_in }
import ../rules/thing { Thing, door_of }
import ../rules/unit { Kind }

const cook_radius = 19.0

// `openness` says how far each of the doors that touch has opened, and `time` is the furthest.
pub data Contact { point: Point, time: F64, openness: List<(Kind, F64)> }

pub fn first_contact(kitchen: Kitchen, bumps: [Bump]) -> Contact {
  bumps.filter_map(bump => contact_of(kitchen, bump)).min_by(contact => contact.time)
    else panic("a bump has nowhere that it touches")
}

// Two doors needn't reach a spot at the same pace, so one may wait there for the other.
fn contact_of(kitchen: Kitchen, bump: Bump) -> Contact? {
  kinds: List<Kind> = if bump.against is :door(other) { [bump.door, other] } else { [bump.door] }
  doors = kinds.filter_map(kind => door_of(kitchen, kind))
  spots =
    spots_near(kitchen, doors[0], bump.against).filter(spot => doors.all(door => door.covers(spot)))
  spot = try spots.min_by(it => time_to(doors, it))
  Contact {
    point: middle_of_spot(spot),
    time: time_to(doors, spot),
    openness: List.filled_by(kinds.size, i => (kinds[i], doors[i].openness_at(spot))),
  }
}

fn time_to(doors: [Swing], spot: Spot) -> F64 {
  doors.map(door => door.openness_at(spot)).max() else 0.0
}

// The spots in a door's swept cells where the thing might be. The cook is drawn round.
fn spots_near(kitchen: Kitchen, door: Swing, thing: Thing) -> List<Spot> {
  spots = door.swept_cells()
    .filter(cell => thing is :door(_) or thing.is_on(kitchen, cell))
    .flat_map(
      cell => List.filled_by(
        cell_size * cell_size,
        i => spot_in(cell, i % cell_size, i / cell_size),
      )
    )
  :cook(place) = thing else return spots
  spots.filter(spot => (middle_of_spot(spot) - middle_of(place)).length() < cook_radius)
}

fn middle_of_spot(spot: Spot) -> Point { Point { x: F64(spot.x) + 0.5, y: F64(spot.y) + 0.5 } }
