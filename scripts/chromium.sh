#!/bin/sh
# Starts Chromium for test/play.sh, with a new profile that nothing removes until the next run.
# Stet removes the profile that it chose as soon as the browser has gone. Chromium's helpers outlive
# the browser and still write there, which can fail a run that had passed, with ENOTEMPTY.
profile=$(mktemp -d "${PLAY_PROFILES:?}/XXXXXX") || exit
for argument; do
  shift
  case $argument in --user-data-dir=*) argument=--user-data-dir=$profile ;; esac
  set -- "$@" "$argument"
done
exec "$PLAY_CHROMIUM" "$@"
