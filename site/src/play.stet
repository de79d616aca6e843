// The two screens on which a kick is played.
import ./attempt { Attempt }
import ./examples { warm_up }
import ./game
import ./notebook { Cue }
import ./round { shot_count }
import ./words { sideways, verdict }

pub view WarmUp() {
  <Attempt
    shot={warm_up()}
    kind={:ordinary}
    next_label="Play {shot_count} kicks"
    is_warm_up={true}
    on.mark={}
    on.next={game.begin_round(:ordinary)}
  >
    <p class="eyebrow">"Warm-up"</p>
    <h2>"Can a barn bend your eye?"</h2>
    <p class="lede">
      "A farmhand kicks a ball under a roof, and you mark where it will come out. Some kicks are "
      "straight and some curl, but none changes its curve while it's hidden."
    </p>
    <p class="lede aside">
      "In about two minutes, you'll see a kick that looks right to you beside one that really is."
    </p>
    view other_way() { <BlindOffer/> }
  </Attempt>
}

// This goes beside each button that begins an ordinary round.
pub view BlindOffer() {
  <button aria-describedby="blind-note" on.click={game.begin_round(:blind)}>
    "Play {shot_count} blind kicks"
  </button>
  <p id="blind-note">"Blind kicks get no answers until the round ends."</p>
}

pub view Play(cue: Cue) {
  <Attempt
    shot={cue.shot}
    kind={cue.kind}
    next_label={if cue.turn + 1 == shot_count { "See my results" } else { "Next kick" }}
    on.mark={game.mark(cue, value)}
    on.next={game.move_on()}
  >
    <p class="eyebrow">
      "Round {game.notebook.rounds.size}"
      if cue.kind == :blind { ", blind" }
    </p>
    <h2>"Kick {cue.turn + 1} of {shot_count}"</h2>
    // This kick is left out, since its dot would give away the answer before the ball does.
    <Tally misses={game.notebook.misses_before(cue.turn)}/>
    <p class="lede aside">"Go by eye. A ruler would only measure the ruler."</p>
  </Attempt>
}

// There's a dot for each kick of the round, which is filled in with how it went, or in a blind
// round just filled in.
view Tally(misses: [Int?]) {
  <ol class="tally" aria-label="This round's kicks">
    for turn in 0..shot_count {
      if turn >= misses.size {
        <li class.current={turn == misses.size} aria-hidden="true"></li>
      } else if misses[turn] is some(miss) {
        <li class="went-{verdict(miss.abs()).name}" title={sideways(F64(miss))}>
          <span class="sr-only">{sideways(F64(miss))}</span>
        </li>
      } else {
        <li class="done"><span class="sr-only">"Done"</span></li>
      }
    }
  </ol>
}
