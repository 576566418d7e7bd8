#!/bin/sh
# Tests the built program, $PROGRAM, with the real kernel's watches, leases and locks. It runs in an
# empty folder.
set -eu

# wait_for TEST...: waits up to twenty seconds for the test to pass.
wait_for() {
  for _ in $(seq 400); do
    if "$@"; then return; fi
    sleep 0.05
  done
  echo "still not true: $*"
  cat log
  exit 1
}

map_is() { grep -qs "^{\"map\":$1," out/map.json; }

# The gray value of the sheet's pixel at X in the top row.
pixel() { tail -c +$((4097 + $1 * 4)) out/sheet-1.pam | head -c 1; }

mkdir art
printf 'P5 2 1 255\naa' > art/a.pgm
"$PROGRAM" art out --size 16 2> log &
watcher=$!
trap 'kill $watcher 2> /dev/null || true' EXIT
wait_for map_is 1
test "$(pixel 0)" = a

if "$PROGRAM" art out 2> /dev/null; then echo "a second watcher started"; exit 1; fi

# A save in place is a valid image all along, but doesn't show until the file is closed.
exec 3<> art/a.pgm
printf 'P5 2 1 255\nb' >&3
wait_for grep -q 'still being written' log
map_is 1
printf 'b' >&3
exec 3>&-
wait_for map_is 2
test "$(pixel 0)$(pixel 2)$(pixel 3)" = abb

# Neither a pipe nor a link holds it up. The acknowledgment frees the first place for a new folder's
# image.
mkfifo art/pipe.pgm
ln -s a.pgm art/link.pgm
echo 2 > out/ack
mkdir -p art/new/folder
printf 'P5 1 1 255\nc' > art/new/folder/c.pgm
wait_for map_is 3
grep -qF '"new/folder/c.pgm":{"x":0,"y":0,' out/map.json
test "$(pixel 0)" = c
wait_for grep -q "not updating pipe.pgm" log
wait_for grep -q "not updating link.pgm" log

# The game hasn't acknowledged map 3, but may have read it. So its number isn't used again, even when
# the map is lost while no watcher is running.
kill $watcher
wait $watcher || true
rm out/map.json
"$PROGRAM" art out 2> log &
watcher=$!
wait_for map_is 4
grep -qF '"sheet":"sheet-4.pam","size":16,' out/map.json
test "$(pixel 0)" = c

# Linux reports a save only under the name that it went through, but a hard link is updated too.
ln art/a.pgm art/twin.pgm
wait_for map_is 5
printf 'P5 2 1 255\ndd' > art/twin.pgm
wait_for grep -q 'map 6: 2 placed' log
