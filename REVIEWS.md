# Reviews

## 2027-01-07, at 14cee45
I ran the built program with an acknowledging game and a silent one. I tried renames beside saves,
backups, removals, half saves, tiles, kills and a lost map or sheet, and names that aren't UTF-8.
1,000 random runs of renames, swaps, links, saves and removals found nothing. Renaming a folder of
50,000 images took 2.7 s, and renaming its 10,000 subfolders one by one held up a save for 4.8 s.
I didn't try saves by another user.

### Bugs, worst first
Images are binary PGMs, and numbers are their greys. Those that a case begins with are in map 1, and
the game acknowledges each map.

**1. Keeping a backup of a folder while exporting it again takes its images out of the game.**
- Input: with `--size 4`, props/a.pgm is 4 by 1, all 10, and props/b.pgm is 4 by 2, all 20. Rename
  props to props.old, and save props/a.pgm in 11. Save props/b.pgm in 21 after another 0.1 s.
- Right: props/b.pgm is in every map, and ends up all 21. README.md says that when the old name has a
  new file within 2 seconds that finds no free space, "the old name stays in the game". That's what
  happens without the pause.
- Seen: map 2 drops props/b.pgm after 0.04 s. Its save is told that there's no room, and it doesn't come
  back, while props.old/b.pgm has its space.
- At the ticket's scale: 45 images of 256 by 256 with `--size 2048`, copied into the new props 10 ms
  apart. Map 2 has 5 of the 45 names, and 26 stay out. On a sheet with ample room, most of them still
  vanish, for up to half a second.

**2. A save that keeps a backup, soon after a rename, loses the image to the backup.**
- Input: with `--size 4`, a.pgm is 4 by 4, all 10. Rename it to b.pgm. After 0.5 s, save it as the
  editors in README.md do: rename b.pgm to b.old.pgm, and at once write b.pgm, 4 by 4, all 20.
- Right: b.pgm shows all 20, as it does if the save comes 2.5 s after the rename, or if the image was
  b.pgm all along. See the ticket's rule 3 ("even straight after the rename") and rule 10 in NOTES.md.
- Seen: map 2 has only b.old.pgm, all 10, and no map follows. b.pgm is told that there's no room.

**3. A new image can show a deleted image's pixels.**
- Input: with `--size 4`, brick/albedo.pgm, all 10, and n.pgm are 2 by 2. Outside ART, on the same disk,
  wood/albedo.pgm is 4 by 4, all 99. In ART, run `mv brick ../trash; rm -r ../trash; cp -r ../wood wood`.
  The disk has to give the new file the deleted one's inode number, as it did in all five tries.
- Right: brick/albedo.pgm is removed, since it was moved out of ART. wood/albedo.pgm is a new image
  with no room and no previous version, so it isn't in the map.
- Seen: the log says "1 renamed", and map 2 has wood/albedo.pgm as 2 by 2, all 10, which is the brick. The
  only warning is that it's not being updated. With `--size 8`, the same happens if the new file is 16
  by 16 or is cut short, and a restart doesn't mend it.

### Known gaps, for the owner to decide
README.md or NOTES.md allows each of these. I saw each, and each could hurt an artist.
- Renumbering a full sheet to make way for a new image drops an old one. With `--size 4` and two images
  of 4 by 2, rename 2.pgm to 3.pgm and 1.pgm to 2.pgm, and save a new 1.pgm. The new image shows, and
  3.pgm, whose pixels never changed, has no room.
- Adding `.tile` on a full sheet with a margin makes a map that has the image under neither name. It
  comes back only once the game acknowledges that map.
- A kill within 2 seconds of a rename does the same on a full sheet. If the renamed file is half saved,
  losing only map.json in that time takes the image out of the game, despite rule 7 in NOTES.md.
- `rm b.pgm`, and `mv a.pgm b.pgm` a second later, is a save of b.pgm. On a full sheet with a silent
  game, a.pgm leaves the map, and b.pgm goes on showing the deleted image.
- An overwrite in place that's closed partway shows half old and half new, with no warning, though
  SPEC.md says that a half-saved image leaves the previous one showing.
- A save through a hard link outside ART doesn't show, with no warning.
- If the sheet is lost while an image is half saved, the next map lacks that image.
- If OUT is wiped while the watcher is down, it starts again at map 1 on a new sheet-1.pam, with no
  warning to restart the game.

## 2027-01-07, at 138017d
This one left renames to the review above. I ran the built program with artists competing under a slow
game, odd Netpbm headers and file names, pipes and links named like images, several ways of writing the
acknowledgment, ART inside OUT, folders rearranged during an overflow, and `--size 65536`. I didn't try
saves by another user, unreadable files or a full disk.

500 random runs mixed saves, saves through a mapping, removals, kills, changes of size and margin, and
lost maps and sheets, and checked every pixel of the game's cells. None showed a wrong pixel or number.
Eight left a hidden `.sheet-N.pam.*.saving~` in OUT, which later starts didn't remove.

With 50,000 images of mixed sizes, a save took 0.3 s and a restart 7 s. Exporting 50,000 images again
while they all had no room held up another save for 16 s, and 20,000 did for 4 s.

### Bugs, worst first
Images are binary PGMs unless a case says otherwise, and numbers are their greys. Those that a case
begins with are in map 1, and the game acknowledges each map unless a case says otherwise.

**1. With a slow game, one image's frequent saves can keep another's from showing for as long as they last.**
- Input: with `--size 6`, a.pgm is 2 by 2 and z.pgm is 6 by 2, both all 10, so the sheet is 44% full.
  After map 1, the game reads the latest map, takes 1 s to load it, acknowledges it, and repeats. Save
  a.pgm in a new grey every 0.4 s, as an editor that saves each stroke would. After eight of those,
  save z.pgm once, all 99.
- Right: z.pgm shows all 99 within a few acknowledgments. Rule 6 in NOTES.md says "What I save shows up
  if there's room for it, whatever else is waiting".
- Seen: after 60 s, 150 more maps have shown later saves of a.pgm, and the game has acknowledged map
  156, but z.pgm is still all 10. Its only line says that it's waiting for the game. It shows once the
  saves of a.pgm stop. That happened in all five tries, and in all three with every length 512 times
  as large. It didn't with a save every 0.7 s, or with a game that takes 20 ms.

**2. A copy of the sheet that someone keeps in OUT is deleted.**
- Input: with `--size 4`, a.pgm is 1 by 1, all 10. In OUT, copy sheet-1.pam to sheet-0.pam and to
  sheet-20270107.pam. Save a.pgm in 20. Then kill the watcher and start it again.
- Right: both copies stay. NOTES.md says "Someone else's file in OUT is left alone, even if it's named
  like a sheet", and the watcher never made a sheet of either name.
- Seen: sheet-0.pam goes when map 2 is acknowledged, and sheet-20270107.pam at the restart. Nothing is
  logged about either.

**3. A CMYK image replaces the previous version with wrong colors and alpha, and no warning.**
- Input: with `--size 4`, a.pam is one opaque red pixel. Save it again as a 1 by 1 PAM with `DEPTH 4`,
  `MAXVAL 255` and `TUPLTYPE CMYK`, and the samples 0, 255, 255, 0, which is the same red.
- Right: it shows opaque red, or it's refused with a line and the previous version stays. README.md says
  that P7 is read, with no exceptions, and NOTES.md that "an image without alpha is opaque".
- Seen: map 2 has red 0, green 255, blue 255 and alpha 0, a fully transparent cyan.

### Known gaps, for the owner to decide
README.md or NOTES.md allows each of these. I saw each, and each could hurt an artist.
- Losing the sheet lets an image that was refused push out those that were showing. With `--size 4`,
  three images of 2 by 2, and a ref.pgm of 4 by 4 that has no room, remove sheet-1.pam. From map 2 on,
  the game has only ref.pgm.
- Two saves that fit only together are both refused while a third waits that can never fit, despite
  rule 6. With `--size 4`, save two images of 4 by 2 again as 2 by 4. Both show, unless a 4 by 4 is
  waiting too.
- If a waiting save is followed by one that's cut short, the game keeps the version from before both,
  even once there's room.
- Deleting images while the watcher is down makes no room for a larger `--margin`. The start is
  refused on account of files that are gone, and advises a larger `--size`.
- An image that's replaced by a symbolic link keeps showing the deleted file's pixels, even after a
  restart. There is a warning.
- A stray sheet-2.pam in OUT, when map 2 needs a fresh sheet, keeps that save out of the game. The
  watcher logs a failure and starts over every 5 seconds.
