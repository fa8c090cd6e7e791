// The units, seen from above. Each is drawn around the origin, facing south and hinged on the left.
// Their colours are in picture.css.
import icons { Drawing, Icon }
import ../rules/swing { open_degrees }
import ../rules/unit { Kind, Unit }
import ./layout { Point, centre_of, degrees_for, length_of, middle_of, tile }

pub fn icon_for(kind: Kind) -> Drawing {
  match kind {
    :fridge => icons.milk
    :oven => icons.flame
    :cupboard => icons.wheat
    :freezer => icons.snowflake
    :larder => icons.apple
    :back_door => icons.wind
    :drawers => icons.utensils
    :dishwasher => icons.droplets
    :worktop => icons.slice
    :hob => icons.cooking_pot
    :sink => icons.droplet
    :cat => icons.cat
  }
}

// Turns and mirrors its children to match the unit. With a matrix, the browser animates a turn the
// short way round.
pub view Oriented(unit: Unit, children: view()) {
  live angle = degrees_for(unit.facing).to_radians()
  live cos = @angle.cos().round()
  live sin = @angle.sin().round()

  <g class="glides" style.transform="matrix({@cos}, {@sin}, {-@sin}, {@cos}, 0, 0)">
    <g class="glides" class.mirrored={unit.hinge == :right}>children()</g>
  </g>
}

pub view At(point: Point, scale: F64 = 1.0, children: view()) {
  <g class="glides" style.transform="translate({point.x}px, {point.y}px) scale({scale})">
    children()
  </g>
}

// The floor that a unit's door sweeps.
pub view Arc(kind: Kind) {
  live length = length_of(kind)
  live hinge = -@length / 2.0
  live end =
    Point { x: open_degrees.to_radians().cos(), y: open_degrees.to_radians().sin() } * @length

  match kind.door {
    some(:hinged) => <path
      class="arc"
      d="M {@hinge} 30 h {@length} a {@length} {@length} 0 0 1 {@end.x - @length} {@end.y} Z"
    />
    some(:sliding) => <rect
      class="arc"
      x={@hinge + 1.0}
      y="30"
      width={@length - 2.0}
      height={tile - 1.0}
      rx="3"
    />
    none => {}
  }
}

// Where the cook stands to work at a unit.
pub view Footprints(kind: Kind) {
  <g class="footprints" transform="translate({(tile - length_of(kind)) / 2.0} {tile})">
    <circle r="22"/>
    for side in [-1, 1] {
      <g transform="translate({side * 7} 0) rotate({side * 9})">
        <ellipse cy="-4" rx="4.4" ry="7.5"/>
        <ellipse cy="8.5" rx="3.4" ry="3.2"/>
      </g>
    }
  </g>
}

// Marks a unit that can't be moved.
pub view Padlock(unit: Unit) {
  live corner = middle_of(unit.corner) - centre_of(unit)

  <g class="padlock" transform="translate({@corner.x - 20.0} {@corner.y - 20.0})">
    <circle r="6.5"/>
    <path d="M -3 -0.5 h 6 v 4 h -6 Z M -1.8 -0.5 v -1.5 a 1.8 1.8 0 0 1 3.6 0 v 1.5"/>
  </g>
}

// `openness` runs from 0 to 1.
pub view UnitArt(unit: Unit, openness: F64 = 0.0) {
  <Oriented unit={unit}>
    if unit.kind.door == :sliding { <SlidingDoor kind={unit.kind} openness={openness}/> }
    <Body kind={unit.kind}/>
    if unit.kind.door == :hinged { <HingedDoor kind={unit.kind} openness={openness}/> }
  </Oriented>
  <g transform="translate(0 {if unit.kind == :back_door { -8 } else { 0 }})">
    <Label kind={unit.kind}/>
  </g>
}

view Label(kind: Kind) {
  if kind.door is not none {
    <g class="emblem" transform="translate(-10 -16)">
      <Icon name={icon_for(kind)} width="20" height="20"/>
    </g>
    <text class="name" y="14">{kind.label}</text>
  } else if kind != :cat {
    width = F64(kind.label.size) * 4.6 + 8.0
    <rect class="tag" x={-width / 2.0} y="-6" width={width} height="12" rx="6"/>
    <text class="name" y="2.8">{kind.label}</text>
  }
}

view Body(kind: Kind) {
  live length = length_of(kind)

  if kind == :cat {
    <Cat/>
  } else if kind == :back_door {
    <Garden/>
  } else {
    <rect class="body" x={1.5 - @length / 2.0} y="-28.5" width={@length - 3.0} height="53" rx="5"/>
  }
  match kind {
    :worktop => <Worktop/>
    :hob => <Hob/>
    :sink => <Sink/>
    else => {}
  }
}

view HingedDoor(kind: Kind, openness: F64) {
  live length = length_of(kind)

  <g transform="translate({-@length / 2.0} 30)">
    <g class="leaf" transform="rotate({openness * open_degrees})">
      <rect class="handle" x={@length - 21.0} y="-3" width="14" height="6" rx="3"/>
      <rect class="door" x="2" y="-7" width={@length - 4.0} height="6.5" rx="2"/>
    </g>
    <circle class="hinge" cx="3.5" cy="-3" r="3.6"/>
  </g>
}

view SlidingDoor(kind: Kind, openness: F64) {
  <g class="leaf" transform="translate(0 {openness * (tile - 4.0)})">
    <rect class="inside" x="-24" y="-27" width="48" height="54" rx="2"/>
    if kind == :dishwasher {
      <path
        class="contents"
        d="M -17 -16 q 17 -6 34 0 M -17 -7 q 17 -6 34 0 M -17 2 q 17 -6 34 0 M -17 11 q 17 -6 34 0"
      />
    } else {
      <path
        class="contents"
        d="M -14 -14 v 30 M -18 -14 v 7 h 8 v -7 M 0 16 v -30 q 6 8 0 16 M 14 16 v -20 a 4 5 0 1 1 0.1 0"
      />
    }
    <rect class="handle" x="-10" y="27" width="20" height="6" rx="3"/>
    <rect class="door" x="-28" y="23.5" width="56" height="6" rx="2"/>
  </g>
}

view Worktop() {
  <path class="grain" d="M -24 -20 h 20 M 6 -15 h 18 M -24 12 h 10 M 12 16 h 12"/>
  <rect class="chopping-board" x="-17" y="-22" width="34" height="42" rx="5"/>
  <circle class="tomato" cx="-6" cy="-13" r="4.5"/>
  <circle class="herb" cx="6" cy="-14" r="3"/>
  <path class="knife" d="M -12 11 h 14 v 4 q -10 1 -14 -4 Z"/>
  <path class="grip" d="M 3 12.5 h 8"/>
  <rect class="door" x="-28" y="23.5" width="56" height="5" rx="2"/>
}

view Hob() {
  for (x, y) in [(-13, -15), (13, -15), (-13, 11), (13, 11)] key (x, y) {
    <circle class="burner" cx={x} cy={y} r="8.5"/>
    <circle class="burner" cx={x} cy={y} r="3.5"/>
  }
  <rect class="door" x="-28" y="23.5" width="56" height="5" rx="2"/>
  <path class="knobs" d="M -15 28 h 0 m 10 0 h 0 m 10 0 h 0 m 10 0 h 0"/>
}

view Sink() {
  <rect class="basin" x="-52" y="-17" width="42" height="36" rx="10"/>
  <circle class="plughole" cx="-31" cy="4" r="3"/>
  <path class="tap" d="M -31 -24 v 15 M -39 -23 h 16"/>
  <path class="grain" d="M 16 -16 h 36 m -36 8 h 36 m -36 8 h 36 m -36 8 h 36 m -36 8 h 36"/>
  <rect class="door" x="-58" y="23.5" width="116" height="5" rx="2"/>
}

// The back door has no cabinet behind it, only a step down to the garden.
view Garden() {
  <rect class="lawn" x="-44" y="-31" width="88" height="45" rx="14"/>
  <rect class="lawn" x="-31" y="0" width="62" height="14"/>
  <rect class="threshold" x="-30" y="14" width="60" height="16"/>
  for (x, y) in [(-34, -18), (-27, -9), (35, -14), (28, -22)] key (x, y) {
    <circle class="daisy" cx={x} cy={y} r="2.4"/>
  }
}

view Cat() {
  <circle class="cushion" r="27"/>
  <ellipse class="fur" cx="2" cy="-3" rx="18" ry="15"/>
  <path class="stripes" d="M 2 -17 l -1 7 M 10 -15 l -3 6 M 17 -9 l -6 4"/>
  <path class="tail" d="M 17 3 q 2 15 -14 15"/>
  <path class="fur" d="M -19 2 l 0 -11 l 7 5 h 5 l 7 -5 l 0 11 a 10 9.5 0 1 1 -19 0 Z"/>
  <path class="whiskers" d="M -16 5 q 2 2.5 4 0 M -7 5 q 2 2.5 4 0 M -10.5 9.5 h 2"/>
}
