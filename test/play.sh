#!/bin/sh
# Starts the built server, opens its first screen in Chromium, and saves a picture in tmp/frames.png.
# It fails on a 500, or if the page is blank, or logs or throws an error.
# It's skipped if Chromium doesn't start. To have it fail instead, as in CI, remove --skip-without-chromium.
cd "$(dirname "$0")/.." || exit

# On a busy disk, Chromium is still writing its profile when that's removed, which fails the run. So
# keep the profile in memory, where the system has a folder for that.
if scratch=$(mktemp -d /dev/shm/play.XXXXXX 2>/dev/null); then
  trap 'rm -rf "$scratch"' EXIT
  export TMPDIR="$scratch"
fi

node "$STET_ROOT/web/browser/screenshots.mjs" --skip-without-chromium "$PROGRAM" tmp/frames.png
