#!/bin/sh
# README.md's times are for an optimized build, and a .stet script wouldn't get one.
set -eu

mkdir -p tmp
stet build bench/large_shaders.stet -o tmp/large_shaders
tmp/large_shaders
