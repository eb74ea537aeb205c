#!/bin/sh
# Tests the output and exit codes of the built program, $PROGRAM. It runs in an empty folder.
set -eu

# Runs a command, saves what it prints in the files out and err, and checks its exit code.
expect_exit() {
  expected_code=$1
  shift
  code=0
  "$@" > out 2> err || code=$?
  if [ "$code" != "$expected_code" ]; then
    echo "$*: expected exit code $expected_code, but got $code: $(cat err)"
    exit 1
  fi
}

expect_text() {
  grep -qF -- "$2" "$1" || { echo "expected '$2' in $1, but got: $(cat "$1")"; exit 1; }
}

printf '\377\373\220\000 the audio' > episode.mp3
expect_exit 0 "$PROGRAM" list episode.mp3
expect_text out 'no chapters'

# An edit through a link changes the file that it leads to, which keeps its mode.
mkdir show
cp episode.mp3 show/real.mp3
chmod 640 show/real.mp3
ln -s show/real.mp3 link.mp3
expect_exit 0 "$PROGRAM" add link.mp3 --start 0 --end 1:30 --title 'Café 🎙'
test -L link.mp3
test "$(ls -A show)" = real.mp3
ls -l show/real.mp3 | grep -q '^-rw-r-----'
tail -c 14 show/real.mp3 | cmp - episode.mp3
expect_exit 0 "$PROGRAM" list show/real.mp3
expect_text out '00:00:00.000  00:01:30.000  Café 🎙'

expect_exit 2 "$PROGRAM" set link.mp3 ch1 --title "$(printf 'caf\351')"
expect_text err 'UTF-8'

# An ID needn't be text, so its bytes are taken as they were typed.
latin_1_id=$(printf 'caf\351')
expect_exit 0 "$PROGRAM" add link.mp3 --start 1 --end 2 --id "$latin_1_id"
expect_text out 'added chapter caf%e9'
expect_exit 0 "$PROGRAM" remove link.mp3 "$latin_1_id"

# Edits that start at the same time are all kept.
for second in 1 2 3 4 5 6 7 8; do
  "$PROGRAM" add episode.mp3 --start "$second" --end 9 > /dev/null &
done
wait
expect_exit 0 "$PROGRAM" list episode.mp3
expect_text out 'with 8 chapters'

# An edit has succeeded even if its report goes to a full disk.
"$PROGRAM" add episode.mp3 --start 0 --end 1 > /dev/full
expect_exit 0 "$PROGRAM" list episode.mp3
expect_text out 'with 9 chapters'

# Notes can be piped from a file back into it, and can come from a file in any folder.
"$PROGRAM" export link.mp3 | sed 's/Café/Tea/' | expect_exit 0 "$PROGRAM" import link.mp3 -
expect_text out '0 added, 1 changed, 0 removed'
"$PROGRAM" export link.mp3 > show/notes.txt
expect_text show/notes.txt '0:00-1:30 Tea 🎙'
expect_exit 0 "$PROGRAM" import episode.mp3 show/notes.txt
expect_text out '0 added, 1 changed, 8 removed'
expect_exit 3 "$PROGRAM" import episode.mp3 show
expect_exit 3 "$PROGRAM" import episode.mp3 - < show

expect_exit 3 "$PROGRAM" list missing
expect_text err 'no such file or folder'

expect_exit 0 "$PROGRAM" --help
expect_text out usage
