// The cook, seen from above, and the mark that a bump leaves.
import icons { Icon }
import ../show/film { Activity, Frame }
import ./layout { Point }
import ./unit_art { icon_for }

table remark(activity: Activity) -> Str? {
  :puzzled  => "Hm?"
  :dazed    => "Oh no!"
  :cheering => "Voilà!"
  else      => none
}

pub view Cook(frame: Frame) {
  <g
    id="cook"
    data-activity={frame.activity.name}
    transform="translate({frame.cook.x} {frame.cook.y})"
    aria-hidden="true"
  >
    <g transform="rotate({frame.heading})">
      <ellipse class="shoe left" cx="-7" cy="6" rx="4.5" ry="8"/>
      <ellipse class="shoe right" cx="7" cy="6" rx="4.5" ry="8"/>
      <circle class="skin hand left" cx="-16" cy="10" r="4.5"/>
      <circle class="skin hand right" cx="16" cy="10" r="4.5"/>
      <ellipse class="jacket" rx="21" ry="10.5"/>
      <circle class="skin" cy="5" r="10.5"/>
      <circle class="skin" cy="16" r="2.6"/>
      <path class="moustache" d="M 0 13.5 q -5 2.5 -8 -1 M 0 13.5 q 5 2.5 8 -1"/>
      <path
        class="hat"
        d="M -6 -12 a 7.5 7.5 0 0 1 12 0 a 7.5 7.5 0 0 1 4.5 11 a 7.5 7.5 0 0 1 -10.5 8 a 7.5 7.5 0 0 1 -10.5 -8 a 7.5 7.5 0 0 1 4.5 -11 Z"
      />
      <path
        class="pleats"
        d="M -6 -12 l 3 4.5 M 6 -12 l -3 4.5 M 10.5 -1 l -5 -1 M 0 7 v -5 M -10.5 -1 l 5 -1"
      />
      if frame.fetched_from is some(kind) {
        <g
          class="fetched"
          data-kind={kind.name}
          transform="translate(0 23) rotate({-frame.heading})"
        >
          <circle r="10"/>
          <Icon name={icon_for(kind)} x="-6.5" y="-6.5" width="13" height="13"/>
        </g>
      }
      if frame.activity == :cooking {
        <g class="steam">
          <circle cx="-9" cy="46" r="6"/>
          <circle cx="2" cy="54" r="8"/>
          <circle cx="11" cy="45" r="5"/>
        </g>
      }
    </g>
    if remark(frame.activity) is some(words) {
      <Speech words={words} is_below={frame.impact is some(point) and point.y < frame.cook.y}/>
    }
  </g>
}

// The bubble keeps to the side that's away from the bump.
view Speech(words: Str, is_below: Bool) {
  <g class="speech">
    <path
      transform="scale(1 {if is_below { -1 } else { 1 }})"
      d="M -14 -41 h 28 a 8 8 0 0 1 0 16 h -9 l -5 6 l -4 -6 h -10 a 8 8 0 0 1 0 -16 Z"
    />
    <text y={if is_below { 36 } else { -30 }}>
      {words}
    </text>
  </g>
}

pub view Impact(point: Point) {
  <g id="impact" transform="translate({point.x} {point.y})" aria-hidden="true">
    <path d="M 0 -15 l 3.5 7.5 l 7.5 -4 l -2.5 8 l 8 3 l -8 3.5 l 3 8 l -8 -3.5 l -3.5 8 l -3.5 -8 l -8 3.5 l 3 -8 l -8 -3.5 l 8 -3 l -2.5 -8 l 7.5 4 Z"/>
  </g>
}
