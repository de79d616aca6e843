# Reviews

## 2027-01-09, of 1d4f599

I found one bug. All of this was tried on the released site, in Chromium.

### Bug: after one refused save, a tab may never save again, even with room to spare

It needs the site's storage to have been full for one mark. To fill it, set another key of
`localStorage` to the longest text that it takes. To make room, delete that key.

**Input**
1. In tab A, mark 14 kicks of round 1. Fill the storage, and mark kick 15. The page rightly says "Your
   changes couldn't be saved on this device."
2. Make room. Open tab B, mark kick 15 there, which is saved, and leave B.
3. In A, mark kicks 16 to 18, play all of round 2, and reload.

**The right answer** is two finished rounds. There was room for each of those 21 marks, and README.md
says that a mark outlasts a reload, and goes into the newest save. Without tab B, the first mark after
making room does save everything.

**The page** saved none of them. A showed the results of both rounds, and the reload went back to
"Round 1, Kick 16 of 18". The notice from step 1 stays up, but if it was dismissed, nothing warns of
the loss.

It shows in three other ways:
- **The table leaves out saved marks.** In step 2, finish the round in B, so that 18 marks are saved.
  A's table then has 15 rows, though every saved mark must have one.
- **Erased marks stay.** With 22 marks saved, have the 23rd refused in A, and then erase in B. The
  dialog says "This erases every mark that's been made in this browser", but A goes on with its round,
  and downloads all 23.
- **One tab is enough, with an earlier version's save.** Have that as the only save, fill the storage,
  make a mark and **Start over**. Make room, and play three kicks of round 1. None is saved, and a
  reload gives the warm-up.

### For the owner to decide

1. **Should a dismissed notice come back?** While the storage stays full, it's shown once. After
   **Dismiss**, later marks went unsaved with no sign. At 320 by 568 the notice covers the lower part of
   the button that marks, so a player is likely to dismiss it.
2. **Should one bad value cost every round?** With one mark of 901 in round 2, or the save's last
   character cut off, a finished round 1 was set aside too. The player is told, but can neither restore
   nor download it. README.md names this gap.
3. **Is it enough that a mark outlasts a crash a moment later?** Killing the browser straight after a
   mark lost it, and the kick was asked again. Killing it 0.3 s later lost nothing.
4. **May a tab left open on an earlier version spoil a blind round?** One from before blind rounds
   (061f65e) showed the misses of an unfinished blind round in its tally. README.md names this gap. It
   also says that what such a tab saves is all ordinary, but mine was refused its saves, and said so.
5. **Should the button that marks be in sight on a tablet?** It ends 150 px below a window of 768 by
   768, and 19 px below one of 832 by 1024. Only 320 by 568 is promised.

### Tried, with nothing found

- 80 made-up saves of 1 to 12 rounds, from 25 real deals, with exact, biased, wild and corner marks.
  Every table, and every bar, margin and round's pull under each choice of rounds, matched a separate
  model of the geometry and the fit. That model gave 1.8%, 15% and 52% for README.md's one-round rates,
  with 3,000 players each.
- A whole round by mouse with double clicks, and a blind one by touch, aimed where the drawing puts the
  exit. No miss was over 1 cm. Pinching and panning left the ring alone.
- Downloading twice, while aiming and after an answer, and canceling Start over. Nothing changed.
- An unfinished blind round's markup is the same for exact marks as for ones that are 2 m out.
- Saves with an abandoned round, a 19th mark, a bad mark, an unfair kick, unbalanced settings or an
  unknown kind. Each was refused, with the notice.
- Two tabs taking turns, and marking one kick at the same moment, which saved one mark.
- 238 window sizes from 320 by 280 up, in which the whole field was in sight. 1,500 rounds opened in 1 s.

## 2027-01-09, a second look, of 906b099

I found no new bug. The code hasn't changed since the review above, so its bug stands. All of this was
tried on the released site, in Chromium, with touch, the pen and high contrast emulated.

### For the owner to decide

1. **Should the results print?** With background graphics off, the grass is white, and so is the chalk.
   The ending's two kicks and their close-ups then show no path outside the barn.
2. **Should it suit a high-contrast theme?** With forced colors, the tally's dots for finished kicks
   vanish, and so does the pull under the gallery's chosen thumbnail. The field and the charts are fine,
   and that pull is still given beside the pair.
3. **Does the promise for 320 by 568 hold for larger text?** With the browser's font at 20 px in place
   of 16, the button that marks ends 39 px below the window. At 24 px it's wholly out of sight, the
   field is only 147 px wide, and the page scrolls sideways.
4. **May erased marks be seen again after a crash?** I killed the browser 0.3 s and 2 s after **Erase**.
   Each time it reopened on the erased round for a moment, and then gave the warm-up. An earlier
   version's save was back in `localStorage`, unused but with its marks. Killing it at once undid the
   erasing altogether.

### Tried, with nothing found

- The list of rounds against the build before the ticket (a109de5), with 40 rounds, before and after
  **Show all**. It's the same to the pixel in four windows from 320 to 1280 wide, and in dark mode, and
  has the same stops for Tab. On a tablet, each row is 1 px shorter.
- The ending's 81 barns and curls, for five made-up players with known shares, at 1280 and 320 wide.
  Every gap was within 2 cm of the known one, and the caption, the close-up and the drawing agreed. The
  ball stayed in the picture, and the close-up covered none of the path.
- 17,000 random keys, clicks and reloads in pairs of tabs, which made 412 marks in both kinds of round.
  No mark was changed or lost, and nothing panicked. All 182 downloads had just the saved marks, with no
  early answer for a blind round.
- A tab that came back by the Back button, or from being frozen, after another had played. It caught up.
- Reloading or closing the tab straight after a mark, four crashes in a row with two tabs, a crash while
  reopening, a clock set back a day, a full IndexedDB, and a round played while two other tabs kept
  reloading. No mark was lost.
- Storage blocked altogether. The page says so, and a round, its results and the table still work.
- Holding Enter on **Start over**, arrow keys in its dialog, and a double click on **Cancel** where that
  lies over the far wall. Nothing was erased or marked.
- A pen dragged off the field and lifted there, and then hovered to the button. The ring stayed put.
- Beginning a round from the foot of the results, in five windows. The whole field came into sight.
