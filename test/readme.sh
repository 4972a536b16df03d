#!/bin/sh
# Runs each `$ out/rotation` command in README.md, and expects the whole output that's shown there.
set -eu

top=$(dirname "$0")/..
cp -R "$top/example" .
awk '
  sub(/^    \$ out\/rotation /, "") { count++; print > (count ".args"); shown = count ".shown"; next }
  /^[^ ]/ { shown = "" }
  shown != "" { print substr($0, 5) > shown }
' "$top/README.md"

for arguments in *.args; do
  "$PROGRAM" $(cat "$arguments") > out || test $? -eq 1
  echo >> out  # A blank line ends each sample.
  diff "${arguments%.args}.shown" out
done
