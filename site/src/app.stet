import widgets/dialog

import ./desk { Desk }
import ./download { DownloadButton }
import ./game
import ./notebook { Notebook }
import ./notices { Notices }
import ./play { Play, WarmUp }
import ./results { Results }
import ./saves
import ./wall { focus_on_arrow }

// Marks are erased only after a yes.
claim before game.forget_player() { dialog.confirm returned true }

// Nothing goes around that by writing to storage.
claim never uses Storage.set except [game.begin_round, game.mark, game.forget_player]

// Nor does anything put a blank notebook in place of the saved one. Apart from erasing, one is only
// the default of a storage slot, or what a new desk starts with if its save can't be read.
claim never uses Notebook.new except [game.forget_player, saves.inherited, saves.writer, Desk.new]

// A tab gets a new desk only as it opens, on erasing, or by giving way to another save.
claim never uses Desk.new except [game.desk, game.forget_player, Desk.give_way]

// It gives way only on hearing of that save, or on finding it as a round or a mark is added.
claim never uses Desk.give_way except [game.give_way, Desk.begin, Desk.mark]

// Every saved mark comes from a kick that's being played, so none comes with a round that's new.
claim never uses Notebook.mark except [Play]
claim before Notebook.begin(_, round) { round.marks.is_empty() }

action start_over() {
  skip if running

  detail = "This erases every mark that's been made in this browser."
  if await dialog.confirm("Start over?", detail: detail, accept: "Erase", is_destructive: true) {
    game.forget_player()
  }
}

view Page() {
  live is_new_player = game.notebook.rounds.is_empty()

  <div on.keydown={focus_on_arrow(event)}>
    <header class="masthead">
      <h1>"Out From Behind the Barn"</h1>
      <div class="tools">
        if game.notebook.mark_count() > 0 { <DownloadButton notebook={game.notebook}/> }
        if game.is_save_lost or not @is_new_player {
          <button class="ghost small" on.click={start_over()}>"Start over"</button>
        }
      </div>
    </header>
    <main>
      <Notices/>
      if game.cue is some(cue) {
        <Play key={(cue, game.interruptions)} cue={cue}/>
      } else if @is_new_player {
        // Erasing removes the button that had the focus, and a new warm-up takes it.
        <WarmUp key={game.is_save_lost}/>
      } else {
        <Results key={game.notebook} rounds={game.notebook.finished()}/>
      }
    </main>
    <dialog.ConfirmDialog/>
  </div>
}
