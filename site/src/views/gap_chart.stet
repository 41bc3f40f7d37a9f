// The gap, magnified. Whatever lies outside the required limits is red.
import ../chain { Limits }
import ../fit { Answer }
import ../gap_layout { Point, area_under, gap_scale, overlap }
import ../millimeters { mm }
import ../scale { Scale }
import ../wording { range }

pub view GapChart(answer: Answer, required: Limits) {
  scale = gap_scale(answer, required)
  zone = scale.span(required.low, required.high)

  <div
    class="chart"
    role="img"
    aria-label="The gap must be {range(required)} mm. It's likely to be {range(answer.likely)}, and at worst {range(answer.worst)}."
  >
    <div class="plot">
      <div class="zone" style.left="{zone.left}%" style.width="{zone.width}%"></div>
      <Bar name="required" label="Required" limits={required} required={required} scale={scale}/>
      <svg viewBox="0 0 100 100" preserveAspectRatio="none">
        <polygon class="whole" points={points(area_under(answer.bell, answer.worst, scale))}/>
        if overlap(answer.worst, required) is some(fitting) {
          <polygon class="fitting" points={points(area_under(answer.bell, fitting, scale))}/>
        }
      </svg>
      <Bar name="likely" label="Likely" limits={answer.likely} required={required} scale={scale}/>
      <Bar name="worst" label="Worst case" limits={answer.worst} required={required} scale={scale}/>
    </div>
  </div>
}

view Bar(name: Literal, label: Str, limits: Limits, required: Limits, scale: Scale) {
  whole = scale.span(limits.low, limits.high)

  <div class="range {name}">
    <span class="label">{label}</span>
    <div class="bar whole" style.left="{whole.left}%" style.width="{whole.width}%">
      <span class="low" class.out={not required.has(limits.low)}>{mm(limits.low)}</span>
      <span class="high" class.out={not required.has(limits.high)}>{mm(limits.high)}</span>
    </div>
    if overlap(limits, required) is some(fitting) {
      inside = scale.span(fitting.low, fitting.high)
      <div class="bar fitting" style.left="{inside.left}%" style.width="{inside.width}%"></div>
    }
  </div>
}

fn points(outline: [Point]) -> Text { outline.map(point => "{point.x},{point.y}").join(" ") }
