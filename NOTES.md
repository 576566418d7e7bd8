# Notes

## Open questions
- Is it right that a rename can take more than 3 seconds when another image takes its old name? That
  name stays in the game, so the two change in one map, after the second one's 2 seconds. If files are
  renumbered one by one, less than 2 seconds apart, the map shows it only after the last.

## Rules that always hold
1. No two cells in a map overlap, and none sticks out of the sheet. A cell is an image with its margin.
2. No pixel of a cell that the game may still be showing is painted over or removed: space isn't reused
   until the game has moved past every map that points to it, whether or not the watcher restarts.
3. An image that I didn't change stays where it is, for as long as the sheet is the same one.
4. A half-saved image never shows. The previous one stays until the save is complete. For another
   user's files, that's only certain with CAP_LEASE, and the watcher warns if it lacks it.
5. A map never points to a cell that isn't complete, even after a crash, and its number only
   goes up.
6. While the game keeps acknowledging, what I save shows up if there's room for it, whatever else is
   waiting and however often anyone else saves. Making room never drops another image.
7. Losing only the map, under a running watcher, never takes an image out of the game.
8. With a margin of M, the game can shrink the sheet by any power of two up to M, and filter it, and
   each image shows only its own pixels.
9. A renamed image that keeps its place is in every map along the way, under exactly one of its names.
10. Once the maps have caught up, the game sees the same art as if I had saved each image under its new
    name in the first place.
11. The watcher removes a sheet only if it made that sheet under that name. README.md gives the copies
    that it can't tell from its own.
12. A name in the game never shows an unrelated file's pixels. README.md gives the limit for a disk that
    keeps no birth times.
13. Keeping a backup while I save, of one image or a whole folder, never takes a name out of the game if
    its new file comes within 2 seconds. Only a save under a new name may cut those short.

## Other rules
- A "simple pixel grid" is a Netpbm file: PGM, PPM or PAM.
- Gaps are "too scattered" when a saved image fits in none, and wouldn't even if the game let go of
  all the old maps.
- A game that's silent or isn't running counts as a slow one, so nothing is freed for it.
- There's one game to a sheet, and so one acknowledgment file.
- The watcher keeps no record outside OUT. If map.json and the sheets go while it's down, numbering
  goes on from the acknowledgment, the size from `--size` or 4096, and the margin from `--margin` or 0.
- A file that's whole and closed counts as saved, even if its editor died partway through it.
- A save is complete when the file holds exactly one whole image and no program has it open for
  writing. A text image has to end in a space or a newline, or its last number could be cut short.
- An image is read once it has gone 30 ms without a write, so one that's rewritten faster than that
  shows only when there's a pause.
- Another user's save takes a second or two longer while ART is flooded with changes, and 5 seconds
  after an overflow.
- An image leaves the map once its file has been missing for 2 seconds, since some editors remove a
  file before they save it. If the same file comes back sooner under another name, it was renamed.
- An image that's renamed within ART keeps its rectangle, with the exceptions in README.md. Its name
  changes in the map after those 2 seconds, or as soon as there's a save to show under either name.
- Each name that an image leaves has its own 2 seconds, even one that no map has had yet. Renames that
  are made within 100 ms of the first share the last one's deadline.
- Images that took each other's names change in the same map. So do a renamed folder's, unless that
  would cut an old name's 2 seconds short. A save under one of its new names still brings them all.
- A renamed image that's half saved, unusable or waiting for room keeps its previous version under its
  new name.
- A save that hasn't shown by the time its file is renamed waits for the map that has the new name.
- Names that begin with a dot are ignored, files and folders alike. Links inside ART aren't followed,
  so the images of a folder that's replaced by a link are missing.
- A hard link that's made, saved through and removed before the watcher has seen it counts as a name
  outside ART.
- Saving the same pixels again makes no map.
- Samples are scaled to 8 bits, and an image without alpha is opaque.
- Images aren't rotated. Pixels outside the map's cells mean nothing.
- Every rule about an image's space goes for its whole cell: being too large, fitting a gap, waiting
  and being held for the game.
- Any margin goes with any size of sheet, even one that then has room for no cell.
- An image that's larger than the sheet, or that there's no room for, keeps its previous version. It's
  tried again when room may have appeared. The sheet never grows by itself.
- A file of more than 32 bytes for each of the sheet's pixels, plus 1 MB, counts as too large unread.
- However full the sheet is, a save whose cell hasn't grown is always taken, even if the image has.
- An image that has to wait is read again when there's room. If its file is half saved or unusable
  by then, the save that was waiting never shows, and the previous version stays until the next.
- Saves that wait for the game are served in the order that they began to wait. A later one waits behind
  them only if it would take space that they need, or make a fresh sheet that can't take them too.
- A waiting image that's saved again keeps its turn. One that's told that there's no room loses it.
- When the waiting images don't all fit, each is tried on a fresh sheet by itself, and is told that
  there's no room only after that. The tries go by turns to those that have waited longest and to the
  latest. Other saves get a turn every 100 ms meanwhile.
- A fresh sheet waits until the game is on the current one, so there are normally at most two.
- A restart keeps the sheet, its size, its margin and the positions. Another `--size`, `--margin` or
  both make one fresh sheet at once, from the pixels that the last map shows, and are refused if those
  images don't all fit. A smaller margin is never refused, unless the size shrinks too.
- An OUT that was written before there were margins has a margin of 0.
- An acknowledgment that goes back has no effect. One that isn't the number of a published map is
  ignored until the file is written again, however often the watcher restarts. If the map is lost,
  the numbering goes on from above it, so it frees nothing.
- After a failure such as a full disk or a removed folder, the watcher starts over every 5 seconds.
- If map.json is removed or changed in any way while the watcher is running, it starts over, and
  copies the last map's images to a fresh sheet. Newer saves follow in the next map.
- A lost sheet, or a map that's missing at a start, is made again from the art files, with the same
  size and margin.
- A damaged map.json stops a watcher that's starting, or that has lost its sheet as well, since OUT may
  then be another folder and that map someone else's.
- If ART or OUT comes to name another folder, as when a link is repointed, the watcher moves to that
  one within about 10 seconds.
- An older map.json that's put back counts as a missing one. The sheet counts as lost if an older copy
  is put back, or if any file takes its place while the watcher is running.
- Each sheet's header has its margin and the number of its latest map in comments, so both survive the
  loss of either file.
- Someone else's file in OUT is left alone, even if it's named like a sheet. If it has the name that a
  fresh sheet needs, the maps skip that number.
- OUT can't be inside ART, and only one watcher can use it at a time.
