#!/bin/sh
# Starts the built server, opens its first screen in Chromium, and saves a picture in tmp/frames.png.
# It fails on a 500, or if the page is blank, or logs or throws an error.
# It's skipped if Chromium doesn't start. To have it fail instead, as in CI, remove --skip-without-chromium.
cd "$(dirname "$0")/.." || exit
# The lock makes it take turns with large_portal.py. Beside that script's writes, on a slow disk,
# removing Chromium's profile could fail.
exec flock "$PROGRAM" node "$STET_ROOT/web/browser/screenshots.mjs" --skip-without-chromium "$PROGRAM" tmp/frames.png
