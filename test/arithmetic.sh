#!/bin/sh
# Runs slow/facts.stet on an optimized build, where it takes ten seconds. As a script of its own it
# would get a development build, and take seven minutes.
set -eu
folder=$(mktemp -d)
trap 'rm -rf "$folder"' EXIT
stet build slow/facts.stet -o "$folder/facts"
"$folder/facts"
