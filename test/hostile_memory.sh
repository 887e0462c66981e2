#!/bin/sh
# README.md's figures for memory are for an optimized build, and a .stet script wouldn't get one.
set -eu

mkdir -p tmp
stet build bench/hostile_memory.stet -o tmp/hostile_memory
tmp/hostile_memory
