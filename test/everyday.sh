#!/bin/sh
# The promised times are those of an optimized build, and a .stet script would get a development one.
set -eu

for name in everyday kinds; do
  stet build "bench/$name.stet" -o "tmp/$name"
  "tmp/$name"
done
