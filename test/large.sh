#!/bin/sh
# Runs the benchmark, which panics at a wrong answer. It takes a few seconds, so the time limit only
# catches a stage that has become much slower than it should be. growth.py is the finer check.
set -e
mkdir -p tmp
stet build bench/main.stet -o tmp/bench
timeout 120 tmp/bench
