// The screen that follows a round.
import ./eye { Eye, Margins }
import ./finale { Finale }
import ./findings { Findings }
import ./gallery { Gallery }
import ./game
import ./pair { Pair }
import ./play { BlindOffer }
import ./report { Report }
import ./round { pair_count, shot_count }

pub view Results(pairs: [Pair]) {
  live eye = Eye.fit(pairs)
  live margins = Margins(pairs)
  live findings = Findings(pairs, @eye, @margins)
  live kick_count = 2 * pairs.size

  <div class="results">
    <Finale eye={@eye} margins={@margins} is_too_soon={@findings.could_hide_illusion()}/>
    <Report findings={@findings} kick_count={@kick_count}/>
    <Gallery pairs={pairs[pairs.size - pair_count..]}/>
    <footer>
      <p>
        "All this rests on {@kick_count} kicks, so small differences may be chance. "
        "Another round adds to them."
      </p>
      <button class="primary" on.click={game.begin_round(:ordinary)}>"Play {shot_count} more kicks"</button>
      <div class="blind-offer"><BlindOffer/></div>
    </footer>
  </div>
}
