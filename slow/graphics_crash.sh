#!/bin/sh
# Runs the tests of a graphics reset with a real crash. Start it from the project's top.
set -e
stet build
SITE=site/tmp/site PORT=8431 URL=http://127.0.0.1:8431 test/graphics_reset.mjs --crash
