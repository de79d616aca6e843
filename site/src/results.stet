// The screen that follows a round.
import ./eye { Eye, Margins }
import ./finale { Finale }
import ./findings { Findings }
import ./finished { Finished, chosen, has_each_kind, pooled }
import ./gallery { Gallery }
import ./game
import ./history { History }
import ./play { BlindOffer }
import ./report { Report }
import ./round { Kind, shot_count }

const choices: List<(Text, Kind?)> = [
  ("All rounds", none), ("Ordinary", :ordinary), ("Blind", :blind),
]

pub view Results(rounds: [Finished]) {
  var only: Kind? = none
  var has_chosen = false

  fn choose(kind: Kind?) {
    @only = kind
    @has_chosen = true
  }

  if has_each_kind(rounds) {
    <div class="which-rounds segmented" role="group" aria-label="Rounds that count">
      for (label, kind) in choices key label {
        <button aria-pressed={kind == @only} on.click={choose(kind)}>{label}</button>
      }
    </div>
  }
  <Sections key={@only} rounds={chosen(rounds, @only)} takes_focus={not @has_chosen}/>
}

// This is given only the rounds that are chosen.
view Sections(rounds: [Finished], takes_focus: Bool) {
  var picked = rounds[rounds.size - 1].number

  live in_gallery =
    rounds.first_where(round => round.number == @picked) else panic("only a chosen round is listed")
  live pairs = pooled(rounds)
  live eye = Eye.fit(@pairs)
  live margins = Margins(@pairs)
  live findings = Findings(@pairs, @eye, @margins)
  live kick_count = 2 * @pairs.size

  <div class="results">
    <Finale
      eye={@eye}
      margins={@margins}
      is_too_soon={@findings.could_hide_illusion()}
      takes_focus={takes_focus}
    />
    <Report findings={@findings} kick_count={@kick_count}/>
    <History rounds={rounds} picked={edit @picked}/>
    <Gallery round={@in_gallery}/>
    <footer>
      <p>
        "All this rests on {@kick_count} kicks, so small differences may be chance. "
        "Another round adds to them."
      </p>
      <button class="primary" on.click={game.begin_round(:ordinary)}>
        "Play {shot_count} more kicks"
      </button>
      <div class="blind-offer"><BlindOffer/></div>
    </footer>
  </div>
}
