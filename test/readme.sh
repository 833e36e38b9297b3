#!/bin/sh
# Runs each of README.md's examples as a user would, and checks that it prints what the comments
# after its calls of Console.print say.
set -eu

work=$(mktemp -d)
trap 'rm -rf "$work"' EXIT
mkdir -p "$work/ruleindex" "$work/app/src"
cp -R package.stet ruleindex.stet index "$work/ruleindex"
head -n 1 package.stet > "$work/app/package.stet"
awk -v work="$work" '
  /^```stet/ { file = work "/example" ++count; next }
  /^```/ { file = "" }
  file { print > file }
' README.md

cd "$work/app"
stet add ../ruleindex local/ruleindex > add.log 2>&1 || { cat add.log; exit 1; }
for example in "$work"/example*; do
  cp "$example" src/main.stet
  stet run src/main.stet > printed
  sed -n 's|.*Console\.print(.*)  // ||p' src/main.stet | diff - printed
done
