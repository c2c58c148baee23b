#!/bin/sh
# Runs the built program, $PROGRAM, on real files. It starts in an empty folder.
set -eu

mkdir -p job archive converted
ln -s ../archive job/originals
ln -s ../converted job/outputs
"$PROGRAM" job init
test -f archive/.letgo/job
