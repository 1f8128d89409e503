#!/bin/sh
# A plain `stet test` runs the rules as native code, but the page ships as JavaScript, and the two
# have disagreed before. This runs the tests that need no browser on the JavaScript too, apart from
# those in slow/reruns_as_javascript.sh.
set -e
files=$(grep -L test_tabs site/src/*.tests site/src/*/*.tests | grep -v /reruns.tests)
exec stet test --js --quiet $files
