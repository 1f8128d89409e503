#!/bin/sh
# A plain `stet test` runs the rules as native code, but the page ships as JavaScript, and the two
# have disagreed before. This runs every test that needs no browser on the JavaScript too.
set -e
exec stet test --js --quiet
