# Notes

## Rules that always hold
1. No two cells in a map overlap, and none sticks out of the sheet. A cell is an image with its margin.
2. No pixel of a cell that the game may still be showing is painted over or removed: space isn't reused
   until the game has moved past every map that points to it, whether or not the watcher restarts.
3. An image that I didn't change stays where it is, for as long as the sheet is the same one.
4. A half-saved image never shows. The previous one stays until the save is complete. For another
   user's files, that's only certain with CAP_LEASE, and the watcher warns if it lacks it.
5. A map never points to a cell that isn't complete, even after a crash, and its number only
   goes up.
6. While the game keeps acknowledging, what I save shows up if there's room for it, whatever else is
   waiting and however often anyone else saves. Making room never drops another image.
7. Losing only the map, under a running watcher, never takes an image out of the game.
8. With a margin of M, the game can shrink the sheet by any power of two up to M, and filter it, and
   each image shows only its own pixels.
9. A renamed image that keeps its place is in every map along the way, under exactly one of its names.
   After any rename, once the maps have caught up, the game sees the same art as if I had saved each
   image under its new name in the first place.
10. Keeping a backup while I save, of one image or a whole folder, never takes a name out of the game if
    its new file comes within 2 seconds. Only a save under a new name may cut those short.
11. The watcher removes a sheet only if it made that sheet under that name. README.md gives the copies
    that it can't tell from its own.
12. A name in the game never shows an unrelated file's pixels. README.md gives the limit for a disk that
    keeps no birth times.

## Other rules
These are the ones that neither SPEC.md nor README.md gives.

### Images and saves
- A save is complete when the file holds exactly one whole image and no program has it open for
  writing. A text image has to end in a space or a newline, or its last number could be cut short.
- An image is read once it has gone 30 ms without a write, so one that's rewritten faster than that
  shows only when there's a pause. Another user's save takes a second or two longer while ART is flooded
  with changes, and 5 seconds after an overflow.
- Saving the same pixels again makes no map.
- Samples are scaled to 8 bits, an image without alpha is opaque, and no image is rotated.
- A file of more than 32 bytes for each of the sheet's pixels, plus 1 MB, counts as too large unread.
- Names that begin with a dot are ignored, files and folders alike. Symbolic links inside ART aren't
  followed, so the images of a folder that's replaced by one are missing.
- A hard link that's made, saved through and removed before the watcher has seen it counts as a name
  outside ART.

### Removals and renames
- An image leaves the map once its file has been missing for 2 seconds, since some editors remove a
  file before they save it. If the same file comes back sooner under another name, it was renamed.
- Each name that an image leaves has its own 2 seconds, even one that no map has had yet, though renames
  that are made within 100 ms of the first share the last one's deadline. A rename shows at its deadline,
  or as soon as there's a save to show under either name.
- Images that took each other's names change in the same map. So do a renamed folder's, unless that
  would cut an old name's 2 seconds short. A save under one of its new names still brings them all.
- A renamed image that's half saved, unusable or waiting for room keeps its previous version under its
  new name. A save that hadn't shown before the rename waits for the map that has that name.

### Room and waiting
- Every rule about an image's space goes for its whole cell: being too large, fitting a gap, waiting
  and being held for the game. Pixels outside the map's cells mean nothing.
- Gaps are "too scattered" when a saved image fits in none, and wouldn't even if the game let go of all
  the old maps. The fresh sheet waits until the game is on the current one, so there are normally at most
  two.
- However full the sheet is, a save whose cell hasn't grown is always taken, even if the image has.
- An image that's larger than the sheet, or that there's no room for, keeps its previous version, and the
  sheet never grows by itself. A waiting image is tried again when room may have appeared, and read again
  when there is some. If its file is half saved or unusable by then, the save that was waiting never shows.
- Saves that wait for the game are served in the order that they began to wait. A later one waits behind
  them only if it would take space that they need, or make a fresh sheet that can't take them too. An
  image that's saved again keeps its turn, and one that's told that there's no room loses it.
- When the waiting images don't all fit, each is tried on a fresh sheet by itself, and is told that
  there's no room only after that. The tries alternate between those that have waited longest and the
  latest. Other saves are served every 100 ms meanwhile.
- An acknowledgment that goes back has no effect. One that isn't the number of a published map is
  ignored until the file is written again, however often the watcher restarts. If the map is lost,
  the numbering goes on from above it, so it frees nothing.

### Starts, failures and lost files
- OUT can't be inside ART, and only one watcher can use it at a time.
- Any margin goes with any size of sheet, even one that then has room for no cell.
- A restart keeps the sheet and the positions. Another `--size`, `--margin` or both make one fresh sheet at
  once, from the pixels that the last map shows, and are refused if those images don't all fit.
- After a failure such as a full disk or a removed folder, the watcher starts over every 5 seconds. If ART
  or OUT comes to name another folder, as when a link is repointed, it moves to that one within about 10.
- A map is lost if it's removed, if an older one is put back, or if it's changed in any way while the
  watcher is running. A running watcher then starts over, and copies the last map's images to a fresh
  sheet. Newer saves follow in the next map.
- A sheet is lost if it's removed, if an older copy is put back, or if any file takes its place while the
  watcher is running.
- The numbering, the size and the margin survive the loss of either file, since each sheet's header has
  them too. If map.json and the sheets all go while the watcher is down, numbering goes on from the
  acknowledgment, the size from `--size` or 4096, and the margin from `--margin` or 0.
- A damaged map.json stops a watcher that's starting, or that has lost its sheet as well, and is left as it
  is, since OUT may then be another folder and that map someone else's.
- Someone else's file in OUT is left alone, even if it's named like a sheet. If it has the name that a
  fresh sheet needs, the maps skip that number.
