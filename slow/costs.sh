#!/bin/sh
# Runs the benchmark with the calls on costs for its largest forests too. Start it from the top.
set -e
mkdir -p tmp
stet build bench/main.stet -o tmp/bench
timeout 600 tmp/bench all
