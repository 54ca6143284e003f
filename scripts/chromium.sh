#!/bin/sh
# Starts $REAL_CHROME with its network service inside the browser's own process.
# test/play.sh ends by killing the browser and removing its profile. A separate network service
# outlives the browser, and saves a file there meanwhile, which can fail the removal with ENOTEMPTY.
exec "$REAL_CHROME" --enable-features=NetworkServiceInProcess2 "$@"
