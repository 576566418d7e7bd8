# Notes

## Open questions
- **What if the game stops acknowledging, or isn't running?** SPEC.md doesn't say. The watcher can't
  tell that from a slow game, so it frees nothing. Changes go into free space while there is some,
  and then wait. They appear as soon as the game acknowledges the latest map.
- **When are gaps "too scattered"?** Here, when a saved image fits in no gap, and wouldn't even if
  the game let go of all the old maps.
- **What is a "simple pixel grid"?** Here, a Netpbm file: PGM, PPM or PAM.
- **Can several games share a sheet?** SPEC.md speaks of one, so there is one acknowledgment file.

## Rules that always hold
1. No two images in a map overlap, and none sticks out of the sheet.
2. Pixels that the game may still be showing are never painted over or removed: space isn't reused
   until the game has moved past every map that points to it.
3. An image that I didn't change stays where it is, for as long as the sheet is the same one.
4. A half-saved image never shows. The previous one stays until the save is complete.
5. A map never points to pixels that aren't there yet, even after a crash, and its number only
   goes up.
6. What I save shows up if there's room for it, and making room never drops another image.
