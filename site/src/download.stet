// The button that saves a player's marks as a table.
import page { Files }

import ./notebook { Notebook }
import ./sheet { marks_csv }
import ./wall { nudge_on_arrow }

// It keeps the focus, since on the field a second Enter would make a mark.
pub view DownloadButton(notebook: Notebook) {
  <button class="ghost small" on.click={download(notebook)} on.keydown={nudge_on_arrow(event)}>
    "Download marks"
  </button>
}

// It doesn't read the save again, since that could replace the kick that's being played.
fn download(notebook: Notebook) uses Files {
  Files.download(Files.from_bytes("barn-marks.csv", "text/csv", marks_csv(notebook)))
}
