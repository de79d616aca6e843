// The screen that follows a round.
import ./eye { Eye }
import ./finale { Finale }
import ./game
import ./pair { Pair }
import ./round { shot_count }

pub view Results(pairs: [Pair]) {
  live eye = Eye.fit(pairs)

  <div class="results">
    <Finale eye={@eye}/>
    <footer>
      <p>
        "All this rests on {2 * pairs.size} kicks, so small differences may be chance. "
        "Another round adds to them."
      </p>
      <button class="primary" on.click={game.begin_round()}>"Play {shot_count} more kicks"</button>
    </footer>
  </div>
}
