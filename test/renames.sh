#!/bin/sh
# Cleans a season's names in an optimized build, since a development build is slow to fill a pool.
set -e
stet build bench/renames.stet -o tmp/renames
tmp/renames
