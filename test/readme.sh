#!/bin/sh
# Runs each example in README.md, and compares what it prints with the text that's shown after it.
set -eu
dir=tmp/readme
rm -rf $dir
mkdir -p $dir

awk -v dir=$dir '
  /^```stet$/ { file = dir "/example" ++count ".stet"; next }
  /^```text$/ { file = dir "/example" count ".txt"; next }
  /^```$/ { file = ""; next }
  file { sub(/^import perf\/benchshift/, "import benchshift"); print > file }
' README.md

codes=""
for example in $dir/*.stet; do
  name=${example%.stet}
  stet build "$example" --dev -o "$name"
  code=0
  "$name" > "$name.out" || code=$?
  diff "$name.txt" "$name.out"
  codes="$codes $code"
done

# Only the second example fails its build.
echo "exit codes:$codes"
[ "$codes" = " 0 1 0" ]
rm -r $dir
