// A gauge for each layer, which leans left for too little weight and right for too much.
import ./clouds { Glyph }
import ./verdicts { Reading }

// The highest layer goes on top, as it does on the strip. `earlier` is for habits.
pub view Gauges(readings: [Reading], earlier: List<Reading> = []) {
  <ul class="gauges" aria-label="The weight that you gave each layer">
    for reading in readings.reversed() {
      <li>
        <span class="name"><Glyph layer={reading.layer}/> {reading.layer.title}</span>
        <Gauge reading={reading}/>
        <span class="figure"><Figure reading={reading}/></span>
        <span class="verdict {reading.verdict().name}">{reading.verdict().words}</span>
        if earlier.first_where(other => other.layer == reading.layer) is some(before) {
          <span class="earlier">"The five rounds before: " <Figure reading={before}/></span>
        }
      </li>
    }
  </ul>
}

view Figure(reading: Reading) {
  <strong>"{reading.percent()}%"</strong>
  if reading.margin_percent() is some(margin) { " " <small>"± {margin}"</small> }
}

// A gauge runs from 0% to 200%, and a weight beyond either end is drawn at that end.
fn across(percent: Int) -> F64 { F64(percent.clamp(0, 200)) / 2.0 }

view Gauge(reading: Reading) {
  live percent = reading.percent()

  <span class="gauge" aria-hidden="true" style.color={reading.layer.color}>
    <Stretch class="fair" from={100 - verdicts.tolerance} to={100 + verdicts.tolerance}/>
    <Stretch class="lean" from={min(@percent, 100)} to={max(@percent, 100)}/>
    if reading.margin_percent() is some(margin) {
      <Stretch class="whisker" from={@percent - margin} to={@percent + margin}/>
    }
    <span class="needle" style.left="{across(@percent)}%"></span>
  </span>
}

view Stretch(from: Int, to: Int, ...span) {
  <span style.left="{across(from)}%" style.width="{across(to) - across(from)}%" ...></span>
}
