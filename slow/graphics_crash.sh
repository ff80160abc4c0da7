#!/bin/sh
# Runs the tests of a graphics reset with a real crash. Start it from the project's top.
set -e
stet build
SITE=site/tmp/site test/graphics_reset.mjs --crash
