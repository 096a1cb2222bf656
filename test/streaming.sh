#!/bin/sh
# The promised times are those of an optimized build, and a .stet script would get a development one.
set -eu

stet build bench/streaming.stet -o tmp/streaming
tmp/streaming
