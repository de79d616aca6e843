// What the player has to know about their save. Each goes above the screen, and stays while it's
// so.
import ./game

pub view Notices() {
  if game.is_save_lost {
    <p class="save-notice lost-save" role="alert">
      "Your saved marks couldn't be read, so you're starting afresh."
    </p>
  }
  if game.dropped_count > 0 {
    <p class="save-notice" role="alert">
      "{game.dropped_count.with_noun("unsaved mark was", "unsaved marks were")} dropped, "
      "since the save changed elsewhere."
    </p>
  }
  if game.unsaved_count > 0 {
    <p class="save-notice" role="alert">
      "{game.unsaved_count.with_noun("mark isn't", "marks aren't")} saved. "
      "Use Download marks to keep a copy."
    </p>
  }
}
