// The figures and charts that say what bent this player's marks.
import ./findings { Bar, Findings, Scale }
import ./words { centimeters, pulled, sideways, signed }

pub view Report(findings: Findings, kick_count: Int) {
  live scale = findings.scale()

  <section class="report">
    <header class="section-title">
      <h2>"What bent your marks"</h2>
      <p>
        "A line that passes behind slanted edges seems to come out too soon, as if it took a shorter "
        "way across. That's the Poggendorff illusion, first described in 1860. A positive pull is "
        "toward that short way."
      </p>
    </header>
    <dl class="figures">
      <Figure
        name="Pull of the steepest barns"
        value={centimeters(findings.steep_pull)}
        note={pulled(findings.steep_pull)}
      />
      <Figure
        name="Curl that you allowed for"
        value="{signed(findings.curl_percent)}%"
        note="where 100% is just right"
      />
      <Figure
        name="Your sideways habit"
        value={sideways(findings.habit)}
        note="which is left out of every pull"
      />
      <Figure
        name="Average miss"
        value={centimeters(findings.mean_miss)}
        note="with {findings.spot_on_count} of {kick_count} spot on"
      />
    </dl>
    <div class="charts">
      <Chart title="Pull by angle" bars={findings.by_slant} scale={@scale}>
        "Each dot is a kick and its mirror image, with curl and stripes evened out. "
        "A square barn has no shorter way, so it's your baseline."
      </Chart>
      <Chart title="Pull by width" bars={findings.by_width} scale={@scale}>
        "These are the same dots, sorted by how far it is from wall to wall."
      </Chart>
      <Chart title="Pull by stripes" bars={findings.by_roof} scale={@scale}>
        "These are estimated from all of your marks, for a straight kick at a 6 m barn turned 50°. "
        "A hollow bar may be chance, since it's no bigger than the margin after its ±."
      </Chart>
    </div>
  </section>
}

view Figure(name: Str, value: Str, note: Str) {
  <div><dt>{name}</dt><dd class="value">{value}</dd><dd class="note">{note}</dd></div>
}

view Chart(title: Str, bars: [Bar], scale: Scale, children: view()) {
  <div class="chart boxed" role="group" aria-label={title}>
    <h3>{title}</h3>
    for bar in bars {
      <div class="bar-row">
        <span>{bar.label}</span>
        <Track bar={bar} scale={scale}>
          if bar.basis is :estimated(margin) {
            <strong>"{signed(bar.pull)} " <small>"± {margin} cm"</small></strong>
          } else {
            <strong>"{signed(bar.pull)} cm"</strong>
          }
        </Track>
      </div>
    }
    <p>children()</p>
  </div>
}

// A bar, and then its figure, which is the children. A screen reader is told last if it's hollow.
pub view Track(bar: Bar, scale: Scale, children: view()) {
  live zero = scale.percent(0.0)
  live end = scale.percent(bar.pull)

  <svg aria-hidden="true">
    <rect
      class="bar"
      class.hollow={bar.is_hollow()}
      x={percent(min(@zero, @end))}
      y="7"
      width={percent((@end - @zero).abs())}
      height="22"
      rx="3"
    />
    <line class="zero" x1={percent(@zero)} y1="0" x2={percent(@zero)} y2="36"/>
    if bar.basis is :measured(samples) {
      for i, pull in samples key i {
        <circle class="sample" cx={percent(scale.percent(pull))} cy="18" r="4"/>
      }
    }
  </svg>
  children()
  if bar.is_hollow() { <span class="sr-only">"Hollow, so it may be chance."</span> }
}

fn percent(number: F64) -> Text { "{number.to_fixed(1)}%" }
