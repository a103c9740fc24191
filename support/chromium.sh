#!/bin/sh
# Starts $REAL_CHROME with its network service in the browser's own process. In a separate one, that
# service outlives the browser, and can save a file in the profile while the profile is being deleted.
exec "$REAL_CHROME" --enable-features=NetworkServiceInProcess2 "$@"
