// A section through the hall, in which whatever has left the design fades to an outline, and
// whatever uses its fallback is striped.
import ./parts { Part }
import ./savings { quote }
import ./session
import ./shapes { shapes }
import ./spotlight

pub view Hall() {
  live board = session.board

  if @board.features.any(feature => feature.part is not none)
      or @board.groundwork.any(work => work.part is not none) {
    <svg
      class="hall"
      viewBox="0 0 620 250"
      role="img"
      aria-label="A section through the hall, with cut features in outline and switched ones in stripes"
    >
      <rect class="ground" x="0" y="190" width="620" height="60"/>
      for part in Part.all {
        if @board.features.first_where(feature => feature.part == part) is some(feature) {
          <Drawn
            part={part}
            name={feature.name}
            is_built={not feature.is_cut}
            fallback={feature.fallback_name_in_use()}
            is_lit={spotlight.is_on_feature(feature.id)}
            on.point={spotlight.shine_on(quote(@board, [feature.id]))}
          />
        } else if @board.groundwork.first_where(work => work.part == part) is some(work) {
          <Drawn
            part={part}
            name={work.name}
            is_built={work.is_needed_by(@board.kept())}
            is_lit={spotlight.is_on_groundwork(work.id)}
          />
        }
      }
      <pattern
        id="hatch"
        width="4"
        height="4"
        patternUnits="userSpaceOnUse"
        patternTransform="rotate(45)"
      >
        <rect class="hatch-line" width="1.5" height="4"/>
      </pattern>
      <pattern
        id="stripes"
        width="3"
        height="3"
        patternUnits="userSpaceOnUse"
        patternTransform="rotate(-45)"
      >
        <rect class="stripe" width="1.5" height="3"/>
      </pattern>
    </svg>
  }
}

view Drawn(part: Part, name: Str, is_built: Bool, is_lit: Bool, fallback: Text? = none, on.point) {
  <g
    data-part={part.name}
    class.gone={not is_built}
    class.switched={is_built and fallback is not none}
    class.lit={is_lit}
    data-tip={tip(name, is_built, fallback)}
    on.pointerenter={on.point()}
    on.pointerleave={spotlight.turn_off()}
  >
    for at, (ink, path) in shapes(part) key at { <path class={ink.name} d={path}/> }
  </g>
}

fn tip(name: Str, is_built: Bool, fallback: Text?) -> Text {
  if not is_built { return "{name}: not in the design" }
  if fallback is some(other) { "{name}: switched to {other}" } else { name }
}
