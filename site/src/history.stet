// The chosen rounds one by one, and whether practice has changed the pull.
import ./findings { Scale }
import ./finished { Finished }
import ./report { Track }
import ./score { Change, Score, place_to_compare }
import ./words { centimeters, signed }

const usual_count = 10

// `picked` is the number of the round that the gallery shows.
pub view History(rounds: [Finished], edit picked: Int) {
  var count = min(rounds.size, usual_count)

  live scores = rounds[rounds.size - @count..].map(round => Score(round))
  live scale = Scale.fitting(@scores.map(score => score.bar()))

  // The button goes, so the focus moves to the first of the rounds that it adds.
  fn show_all() {
    @count = rounds.size
    Window.focus("round-{rounds[0].number}")
  }

  <section class="history">
    <header class="section-title">
      <h2>"Round by round"</h2>
      <p>
        "A round's pull is the mean of its own three bars for stripes. A hollow bar may be chance. "
        "Pick a round to see its pairs below."
      </p>
    </header>
    // If it's too wide, it scrolls sideways, and the keys have to be able to do that.
    <div class="rounds" role="region" aria-label="Rounds" tabindex="0">
      <table aria-label="Rounds">
        <thead>
          <tr>
            for title in ["Round", "Kind", "Average miss", "Pull"] {
              <th scope="col">{title}</th>
            }
          </tr>
        </thead>
        <tbody>
          for score in @scores {
            <Row score={score} scale={@scale} picked={edit @picked}/>
          }
        </tbody>
      </table>
    </div>
    if @count < rounds.size {
      <button on.click={show_all()}>"Show all"</button>
    }
    <Comparison rounds={rounds}/>
  </section>
}

view Row(score: Score, scale: Scale, edit picked: Int) {
  <tr>
    <td>
      <button
        id="round-{score.number}"
        class="row-link"
        aria-label="Round {score.number}"
        aria-current={score.number == @picked}
        on.click={@picked = score.number}
      >
        "{score.number}"
      </button>
    </td>
    <td>"{score.kind.name}"</td>
    <td>"{centimeters(score.mean_miss)}"</td>
    <td>
      <div class="pull">
        <Track bar={score.bar()} scale={scale}>
          <strong>"{signed(F64(score.pull))} ± {score.margin} cm"</strong>
        </Track>
      </div>
    </td>
  </tr>
}

view Comparison(rounds: [Finished]) {
  live latest = Score(rounds[rounds.size - 1])

  <p class="comparison">
    if place_to_compare(rounds) is some(place) {
      first = Score(rounds[place])
      change = Change.between(first, @latest)
      "Your pull went from {pull_in_round(first)} to {pull_in_round(@latest)}. "
      "That's a change of {change.size} cm, give or take {change.margin} cm. "
      if change.may_be_chance() { "That may be chance." } else { "That's more than chance." }
    } else {
      "Play another {@latest.kind.name} round to compare."
    }
  </p>
}

fn pull_in_round(score: Score) -> Text { "{signed(F64(score.pull))} cm in round {score.number}" }
