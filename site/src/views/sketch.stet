// The parts of the sketch that both the smoke map and the editor draw. Lengths are in yards.
import ../rules/geometry { Outline, Point, sketch_height, sketch_width, yards_per_mile }
import ../rules/land { Field, Place }
import ../rules/lettering { letter_spots }
import ../rules/words { edge_letter }

const half_mile = yards_per_mile / 2

pub fn points_text(points: [Point]) -> Text { points.map(point => "{point.x},{point.y}").join(" ") }

// Grass, a line every half mile, a scale and an arrow for north.
pub view Ground() {
  <g aria-hidden="true">
    <defs>
      <pattern id="tufts" width="330" height="290" patternUnits="userSpaceOnUse">
        <path
          class="tuft"
          d="M60 90l-16-38m16 38v-48m0 48l18-36M230 235l-14-32m14 32l3-42m-3 42l18-28"
        />
      </pattern>
    </defs>
    <rect class="ground" width={sketch_width} height={sketch_height}/>
    <rect class="tufts" width={sketch_width} height={sketch_height}/>
    for x in half_mile..sketch_width by half_mile {
      <path class="survey" d="M{x} 0v{sketch_height}"/>
    }
    for y in half_mile..sketch_height by half_mile {
      <path class="survey" d="M0 {y}h{sketch_width}"/>
    }
    <path class="scale" d="M120 3380v40h{half_mile}v-40"/>
    <text class="note" x={120 + half_mile / 2} y="3375">"½ mile"</text>
    <path class="north" d="M150 70l50 150l-50-35l-50 35z"/>
    <text class="note" x="150" y="320">"N"</text>
  </g>
}

// A label is kept far enough from the sides that it isn't cut off.
fn label_x(x: Int, name: Str) -> Int {
  half_width = min(name.char_count() * 26, sketch_width / 2)
  x.clamp(half_width, sketch_width - half_width)
}

pub view PlaceMark(place: Place, is_in_smoke: Bool = false) {
  live anchor = geometry.stretches_of(place.points)[0].middle()

  <g class="place" class.in-smoke={is_in_smoke}>
    if place.kind == :road {
      <polyline class="road" points={points_text(place.points)}/>
      <polyline class="road-line" points={points_text(place.points)}/>
    } else {
      <g transform="translate({@anchor.x} {@anchor.y})">
        <circle class="halo" r="125"/>
        if place.kind == :school {
          <path class="building" d="M-90 55v-75h45l37-38v-62l70 20l-56 18v24l39 38h45v75z"/>
        } else {
          <path class="building" d="M-48 52v-56h-18l66-62l66 62h-18v56z"/>
        }
      </g>
    }
    <text
      x={label_x(@anchor.x, place.title())}
      y={(@anchor.y + if place.kind == :road { -65 } else { 190 }).clamp(90, sketch_height - 30)}
    >
      {place.title()}
    </text>
  </g>
}

// The last word goes on a line of its own, so that the name covers less of the field's edges.
pub view FieldLabel(field: Field) {
  live center = field.outline.center()
  live x = label_x(@center.x, field.title())

  <text class="field-name" x={@x} y={@center.y}>
    title = field.title()
    match title.trim().cut_last(' ') {
      (first, some(last)) => {
        <tspan dy="-.15em">{first}" "</tspan>
        <tspan x={@x} dy="1em">{last}</tspan>
      }
      (whole, none) => <tspan dy=".3em">{whole}</tspan>
    }
  </text>
}

pub view EdgeLetters(outline: Outline, downwind: [Int] = [], gap: F64 = 95.0) {
  spots = letter_spots(outline, gap)

  for i, edge in outline.edges() key i {
    <g class="edge" class.downwind={downwind.has(i)}>
      <polyline points={points_text([edge.from, edge.to])}/>
      <text x={spots[i].x} y={spots[i].y + 27.0}>{edge_letter(i)}</text>
    </g>
  }
}
