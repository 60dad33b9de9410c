#!/bin/sh
# Runs the largest pools in an optimized build, since a development build is slow to fill them.
set -e
stet build bench/crowds.stet -o tmp/crowds
tmp/crowds
