#!/bin/sh
# With these tests, test/as_javascript.sh took over a minute. Run this from the project's top.
set -e
exec stet test --js site/src/rules/reruns.tests
