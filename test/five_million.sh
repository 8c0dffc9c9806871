#!/bin/sh
# Runs a busy day through an optimized build. The benchmark fails on any wrong answer.
set -e
mkdir -p tmp
stet build bench/main.stet -o tmp/five_million
tmp/five_million > tmp/five_million.txt
cat tmp/five_million.txt
grep -q '^load: .* 5000000 marks' tmp/five_million.txt
grep -q '^10000000 mixed operations: ' tmp/five_million.txt
grep -q '^stocktake: ' tmp/five_million.txt
grep -q '^1000000 counts, positions and jumps' tmp/five_million.txt
grep -q '^withdrawing 100000 small ranges: ' tmp/five_million.txt

# Each phase takes seconds, even on a slow machine, and leaves the bytes per mark low.
sed 's/.*: //' tmp/five_million.txt | awk '$1 > 30000 || $5 > 19 { exit 1 }'

# A million books leave at least five times as fast in one range as they do one by one.
ms_for() { sed -n "s/.* $1: \([0-9]*\) ms.*/\1/p" tmp/five_million.txt; }
test "$(($(ms_for 'as one range') * 5))" -le "$(ms_for 'one by one')"
