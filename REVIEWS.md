# Reviews

## 2027-01-07, at 14cee45
I ran the built program with an acknowledging game and a silent one. I tried renames beside saves,
backups, removals, half saves, tiles, kills and a lost map or sheet, and names that aren't UTF-8.
1,000 random runs of renames, swaps, links, saves and removals found nothing. Renaming a folder of
50,000 images took 2.7 s, and renaming its 10,000 subfolders one by one held up a save for 4.8 s.
I didn't try saves by another user.

### Bugs, worst first
Images are binary PGMs, and numbers are their greys. Those that a case begins with are in map 1, and
the game acknowledges each map.

**1. Keeping a backup of a folder while exporting it again takes its images out of the game.**
- Input: with `--size 4`, props/a.pgm is 4 by 1, all 10, and props/b.pgm is 4 by 2, all 20. Rename
  props to props.old, and save props/a.pgm in 11. Save props/b.pgm in 21 after another 0.1 s.
- Right: props/b.pgm is in every map, and ends up all 21. README.md says that when the old name has a
  new file within 2 seconds that finds no free space, "the old name stays in the game". That's what
  happens without the pause.
- Seen: map 2 drops props/b.pgm after 0.04 s. Its save is told that there's no room, and it doesn't come
  back, while props.old/b.pgm has its space.
- At the ticket's scale: 45 images of 256 by 256 with `--size 2048`, copied into the new props 10 ms
  apart. Map 2 has 5 of the 45 names, and 26 stay out. On a sheet with ample room, most of them still
  vanish, for up to half a second.

**2. A save that keeps a backup, soon after a rename, loses the image to the backup.**
- Input: with `--size 4`, a.pgm is 4 by 4, all 10. Rename it to b.pgm. After 0.5 s, save it as the
  editors in README.md do: rename b.pgm to b.old.pgm, and at once write b.pgm, 4 by 4, all 20.
- Right: b.pgm shows all 20, as it does if the save comes 2.5 s after the rename, or if the image was
  b.pgm all along. See the ticket's rule 3 ("even straight after the rename") and rule 10 in NOTES.md.
- Seen: map 2 has only b.old.pgm, all 10, and no map follows. b.pgm is told that there's no room.

**3. A new image can show a deleted image's pixels.**
- Input: with `--size 4`, brick/albedo.pgm, all 10, and n.pgm are 2 by 2. Outside ART, on the same disk,
  wood/albedo.pgm is 4 by 4, all 99. In ART, run `mv brick ../trash; rm -r ../trash; cp -r ../wood wood`.
  The disk has to give the new file the deleted one's inode number, as it did in all five tries.
- Right: brick/albedo.pgm is removed, since it was moved out of ART. wood/albedo.pgm is a new image
  with no room and no previous version, so it isn't in the map.
- Seen: the log says "1 renamed", and map 2 has wood/albedo.pgm as 2 by 2, all 10, which is the brick. The
  only warning is that it's not being updated. With `--size 8`, the same happens if the new file is 16
  by 16 or is cut short, and a restart doesn't mend it.

### Known gaps, for the owner to decide
README.md or NOTES.md allows each of these. I saw each, and each could hurt an artist.
- Renumbering a full sheet to make way for a new image drops an old one. With `--size 4` and two images
  of 4 by 2, rename 2.pgm to 3.pgm and 1.pgm to 2.pgm, and save a new 1.pgm. The new image shows, and
  3.pgm, whose pixels never changed, has no room.
- Adding `.tile` on a full sheet with a margin makes a map that has the image under neither name. It
  comes back only once the game acknowledges that map.
- A kill within 2 seconds of a rename does the same on a full sheet. If the renamed file is half saved,
  losing only map.json in that time takes the image out of the game, despite rule 7 in NOTES.md.
- `rm b.pgm`, and `mv a.pgm b.pgm` a second later, is a save of b.pgm. On a full sheet with a silent
  game, a.pgm leaves the map, and b.pgm goes on showing the deleted image.
- An overwrite in place that's closed partway shows half old and half new, with no warning, though
  SPEC.md says that a half-saved image leaves the previous one showing.
- A save through a hard link outside ART doesn't show, with no warning.
- If the sheet is lost while an image is half saved, the next map lacks that image.
- If OUT is wiped while the watcher is down, it starts again at map 1 on a new sheet-1.pam, with no
  warning to restart the game.
