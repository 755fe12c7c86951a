#!/bin/sh
# Runs test/random_washes.stet with this machine's widest vectors, without AVX-512, and with no
# vectors at all, each on several numbers of cores.
set -eu

builds=$(mktemp -d)
trap 'rm -rf "$builds"' EXIT

for option in "" --no-avx512 --dev; do
  stet build test/random_washes.stet $option -o "$builds/check"
  for cores in 1 2 3 16; do
    echo "${option:-widest vectors}, on $cores cores"
    STET_CORES=$cores "$builds/check"
  done
done
