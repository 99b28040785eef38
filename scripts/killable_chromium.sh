#!/bin/sh
# Starts $REAL_CHROME so that nothing writes to its profile once its main process is killed.
#
# The script that takes test/play.sh's picture kills that process, and removes the profile at once.
# Chromium's network service is usually another process, which lives on for a moment and saves its
# state there. On a busy machine, that made the removal fail with ENOTEMPTY.
#
# This is outside test/, where `stet test` would take it for a test.
exec "$REAL_CHROME" --enable-features=NetworkServiceInProcess2 "$@"
