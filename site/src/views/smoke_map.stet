// The sketch, with one field's smoke for one hour swept across it.
import extra/zoomable { Zoomable }
import ../rules/briefing { downwind_edges, edge_names, standing }
import ../rules/compass { WindRange }
import ../rules/geometry { Point, sketch_height, sketch_width }
import ../rules/land { Field }
import ../rules/obstacles { describe_widening, obstacles_at }
import ../rules/plume { fan, path_of, plume }
import ../rules/smoke { leaves_sketch, smoky_slices }
import ../rules/verdict { Check, Verdict }
import ../rules/words { span_name }
import ../state/association
import ../state/spotlight
import ./sketch { EdgeLetters, FieldLabel, Ground, PlaceMark, points_text }

live check = spotlight.verdict?.checks.first_where(it => it.hour == spotlight.hour)

live wind = if spotlight.hour is some(hour) { association.day.wind_at(hour) } else { none }

live reach = spotlight.verdict?.field.plan.limit(:smoke_reach)

live smoke = if spotlight.verdict is some(shown)
    and @wind is some(range)
    and @reach is some(yards) {
  plume(shown.field.outline, range, yards)
} else {
  []
}

live downwind = if spotlight.verdict is some(shown) and spotlight.hour is some(hour) {
  downwind_edges(association.day, shown.field, hour, hour + 1)
} else {
  []
}

pub view SmokeMap() {
  <div class="map" id="smoke-map">
    <Zoomable label="Sketch of the fields, roads and homes">
      <svg
        class="sketch"
        viewBox="0 0 {sketch_width} {sketch_height}"
        role="img"
        aria-labelledby="smoke-caption"
      >
        <Ground/>
        for verdict in association.verdicts
            if verdict.field.id != spotlight.verdict?.field.id
            key verdict.field.id {
          <FieldShape verdict={verdict}/>
        }
        <path class="plume" d={path_of(@smoke)}/>
        if spotlight.verdict is some(shown) and @wind is some(range) and @reach is some(yards) {
          <Sweep from={shown.field.outline.center()} range={range} yards={yards}/>
        }
        if spotlight.verdict is some(shown) { <FieldShape verdict={shown}/> }
        for field in association.land.fields { <FieldLabel field={field}/> }
        for place in association.land.places {
          <PlaceMark
            place={place}
            is_in_smoke={@check?.problems.has(:smoke_on(place.id)) else false}
          />
        }
        if spotlight.verdict is some(shown) {
          <EdgeLetters outline={shown.field.outline} downwind={@downwind}/>
        }
      </svg>
    </Zoomable>
  </div>
}

// A click here is a shortcut for the field's button on the strip, which the keyboard can reach.
view FieldShape(verdict: Verdict) {
  <polygon
    class="field"
    role="presentation"
    data-field={verdict.field.id}
    data-standing={standing(verdict.outcome).name}
    points={points_text(verdict.field.outline.corners)}
    on.click={spotlight.show_field(verdict.field.id)}
  />
}

// The smoke of one steady wind, which swings from one end of the range to the other.
view Sweep(from: Point, range: WindRange, yards: Int) {
  live slices = smoky_slices(WindRange { ..range, width: 0 }).map(slice => Int(slice))

  <g transform="translate({from.x} {from.y})">
    <g class="sweep" style.--swing="{F64(range.width) * 22.5}deg">
      <path class="wedge" d={path_of([fan(Point { x: 0, y: 0 }, @slices, yards)])}/>
      for stray in [-22, -11, 0, 11, 22] {
        <path
          class="wisp"
          d="M0 0v{yards}"
          transform="rotate({range.first.degrees() + F64(stray)})"
        />
      }
    </g>
  </g>
}

// What the sketch shows, in words.
pub view SmokeCaption() {
  <div id="smoke-caption" class="caption">
    if spotlight.verdict is some(shown) and @check is some(checked) {
      <HourSummary field={shown.field} checked={checked}/>
    } else if spotlight.verdict is not none {
      <p>"The hours that were asked about are over."</p>
    } else {
      <p>"There are no fields on the sketch yet."</p>
    }
  </div>
}

view HourSummary(field: Field, checked: Check) {
  <h3>"{field.title()}, {span_name(checked.hour, checked.hour + 1)}"</h3>
  if @wind is some(range) {
    <p>
      "Wind from {if range.is_variable() { "any direction" } else { range.label() }}. Downwind: "
      <span class="downwind-edges">{edge_names(field, @downwind)}</span>
      "."
    </p>
  } else {
    <p>"There's no wind direction for this hour yet, so its smoke hasn't been checked."</p>
  }
  if association.day.widening(checked.hour) is some(widening) {
    <p>{describe_widening(widening)}</p>
  }
  if @reach is none {
    <p>"The plan has no smoke distance, so its smoke hasn't been checked."</p>
  }
  for i, sentence in obstacles_at(association.day, field, checked) key i {
    <p class="problem">{sentence}</p>
  }
  if @wind is some(range) and @reach is some(yards) and leaves_sketch(field.outline, range, yards) {
    <p class="beyond">"The smoke runs off the sketch, and nothing out there is checked."</p>
  }
}
