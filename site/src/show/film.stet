// An animation, as a list of frames to blend between.
import ../picture/layout { Point }
import ../rules/unit { Kind }

pub type Activity = waiting | walking | cooking | puzzled | dazed | cheering

// `heading` is in degrees clockwise from south. A door that isn't in `doors` is shut.
pub data Frame {
  step: Int = 0,
  cook: Point,
  heading: F64,
  activity: Activity = :waiting,
  doors: Map<Kind, F64> = Map(),
  fetched_from: Kind? = none,
  impact: Point? = none,
}

pub fn Frame.openness(self, kind: Kind) -> F64 { @doors.get(kind) else 0.0 }

// A shot moves from the frame before it to its own.
data Shot { seconds: F64, frame: Frame }

pub type Film { first: Frame, shots: List<Shot> = [] }

pub fn Film.new(first: Frame) -> Film { Film { first } }

pub fn Film.last(self) -> Frame { @shots.last()?.frame else @first }

pub fn Film.seconds(self) -> F64 { @shots.sum(shot => shot.seconds) }

// Adds a shot whose frame is the last one, with some changes.
pub fn Film.add(edit self, seconds: F64, change: fn(edit Frame)) {
  var frame = @last()
  change(edit frame)
  @shots.push(Shot { seconds, frame })
}

pub fn Film.frame_at(self, time: F64) -> Frame {
  var left = time
  for index, shot in @shots {
    if left < shot.seconds {
      before = if index == 0 { @first } else { @shots[index - 1].frame }
      return blend(before, shot.frame, left / shot.seconds)
    }

    left -= shot.seconds
  }

  @last()
}

fn blend(from: Frame, to: Frame, part: F64) -> Frame {
  // The cook turns the short way round, and has finished by the middle of the shot.
  turn = (to.heading - from.heading + 180.0).floor_mod(360.0) - 180.0
  Frame {
    ..to,
    cook: from.cook + (to.cook - from.cook) * part,
    heading: from.heading + turn * min(part * 2.0, 1.0),
    doors: Map.of(
      Kind.all,
      kind => (kind, from.openness(kind) * (1.0 - part) + to.openness(kind) * part),
    ),
  }
}
