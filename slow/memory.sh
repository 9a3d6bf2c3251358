#!/bin/sh
# Checks that each script of test/many_reads.sh takes less than 300 MB. It needs GNU time, and the
# result depends on the machine, so run it by hand, from the project's top, after `stet build`.
set -eu

top=$PWD
folder=$(mktemp -d)
trap 'rm -r "$folder"' EXIT
cd "$folder"

PROGRAM=$top/tmp/main MEASURE='time -a -o peaks -f %M' sh "$top/test/many_reads.sh"
awk '{ print int($1 / 1024), "MB"; if ($1 * 1024 >= 300e6) failed = 1 } END { exit failed }' peaks
