// The chosen rounds one by one, and whether practice has changed the pull.
import extra/data_table { Query }

import ./findings { Scale }
import ./finished { Finished }
import ./report { Track }
import ./score { Change, Score, baseline }
import ./words { centimeters, signed }

const usual_count = 10

// `picked` is the number of the round that the gallery shows.
pub view History(rounds: [Finished], edit picked: Int) {
  var count = min(rounds.size, usual_count)

  live scores = rounds[rounds.size - @count..].map(round => Score(round))
  live scale = Scale.fitting(@scores.map(score => score.bar()))
  live columns = [
    data_table.column("number", "Round", has_data: false),
    data_table.column("kind", "Kind", has_data: false),
    data_table.column("mean_miss", "Average miss", has_data: false),
    data_table.column("pull", "Pull", has_data: false),
  ]

  live table =
    data_table.table(@scores, score => "{score.number}", @columns, Query { page_size: @count })

  // The button goes, so the focus moves to the first of the rounds that it adds.
  fn show_all() {
    @count = rounds.size
    Window.focus("round-{rounds[0].number}")
  }

  <section class="history">
    <header class="section-title">
      <h2>"Round by round"</h2>
      <p>
        "A round's pull is the mean of its own three bars for stripes. A hollow bar may be chance. "
        "Pick a round to see its pairs below."
      </p>
    </header>
    // Cards would put the bars too far apart to compare.
    <data_table.Table table={@table} label="Rounds" cards={false}>
      view cell(score, field) {
        <Cell score={score} field={field} scale={@scale} picked={edit @picked}/>
      }
    </data_table.Table>
    if @count < rounds.size {
      <button on.click={show_all()}>"Show all"</button>
    }
    <Comparison rounds={rounds}/>
  </section>
}

view Cell(score: Score, field: Str, scale: Scale, edit picked: Int) {
  match field {
    "number" => {
      <button
        id="round-{score.number}"
        class="row-link"
        aria-label="Round {score.number}"
        aria-current={score.number == @picked}
        on.click={@picked = score.number}
      >
        "{score.number}"
      </button>
    }
    "kind" => "{score.kind.name}"
    "mean_miss" => "{centimeters(score.mean_miss)}"
    else => {
      bar = score.bar()
      <div class="pull">
        <Track bar={bar} scale={scale}/>
        <strong>"{signed(bar.pull)} ± {score.margin} cm"</strong>
        if bar.is_hollow() { <span class="sr-only">"Hollow, so it may be chance."</span> }
      </div>
    }
  }
}

view Comparison(rounds: [Finished]) {
  live latest = Score(rounds[rounds.size - 1])

  <p class="comparison">
    if baseline(rounds) is some(place) {
      first = Score(rounds[place])
      change = Change.between(first, @latest)
      "Your pull went from {pull_in_round(first)} to {pull_in_round(@latest)}. "
      "That's a change of {change.size} cm, give or take {change.margin} cm. "
      if change.is_more_than_chance() { "That's more than chance." } else { "That may be chance." }
    } else {
      "Play another {@latest.kind.name} round to compare."
    }
  </p>
}

fn pull_in_round(score: Score) -> Text { "{signed(F64(score.pull))} cm in round {score.number}" }
