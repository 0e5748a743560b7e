#!/bin/sh
# The time limit is for an optimized build, which a .stet script wouldn't get.
set -e
mkdir -p tmp
stet build bench/large_networks.stet -o tmp/large_networks
tmp/large_networks
