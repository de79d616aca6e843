import page
import widgets/dialog

import ./desk { Desk }
import ./download { DownloadButton }
import ./game
import ./notebook { Notebook }
import ./notices { Notices }
import ./play { Play, WarmUp }
import ./results { Results }

// Marks are erased only after a yes.
claim before game.forget_player() { dialog.confirm returned true }

// Nothing goes around that, by writing to storage or by putting a blank notebook in place of the
// saved one. The game only starts with a blank one if there's none to read.
claim never uses Storage.set except [game.begin_round, game.mark, game.forget_player]

claim never uses Notebook.new except [
  game.inherited,
  game.writer,
  game.desk,
  game.give_way,
  Desk.begin,
  Desk.mark,
  game.forget_player,
]

// Every saved mark comes from a kick that's being played, so none comes with a round that's new.
claim never uses Notebook.mark except [Play]
claim before Notebook.begin(_, round) { round.marks.is_empty() }

action start_over() {
  skip if running

  detail = "This erases every mark that's been made in this browser."
  if await dialog.confirm("Start over?", detail: detail, accept: "Erase", is_destructive: true) {
    game.forget_player()
  }
}

// The arrow keys go back to the field after a click elsewhere has taken the focus from it.
fn refocus(event: KeyEvent) {
  if event.key is "ArrowLeft" | "ArrowRight" and page.exists("#wall") { Window.focus("wall") }
}

view Page() {
  live is_new_player = game.notebook.rounds.is_empty()

  <div on.keydown={refocus(event)}>
    <header class="masthead">
      <h1>"Out From Behind the Barn"</h1>
      <div class="tools">
        if game.notebook.mark_count() > 0 { <DownloadButton notebook={game.notebook}/> }
        if game.is_save_lost or not @is_new_player {
          <button class="ghost small" on.click={start_over()}>"Start over"</button>
        }
      </div>
    </header>
    <main>
      <Notices/>
      if game.cue is some(cue) {
        <Play key={(cue, game.interruptions)} cue={cue}/>
      } else if @is_new_player {
        // Erasing removes the button that had the focus, and a new warm-up takes it.
        <WarmUp key={game.is_save_lost}/>
      } else {
        <Results key={game.notebook} rounds={game.notebook.finished()}/>
      }
    </main>
    <dialog.ConfirmDialog/>
  </div>
}
