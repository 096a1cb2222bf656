#!/bin/sh
# The promised times are those of an optimized build, and a .stet script would get a development one.
set -eu

stet build bench/everyday.stet -o tmp/everyday
tmp/everyday
