#!/bin/sh
# Builds each of README.md's examples as an app, and compares what it prints with the text below it.
set -eu
package=$PWD
app=$(mktemp -d)
trap 'rm -rf "$app"' EXIT
cd "$app"
stet new . tool empty >/dev/null
stet add "$package" local/alarms >/dev/null

awk '
  /^```stet$/ { count += 1; file = count ".example"; next }
  /^```text$/ { file = count ".expected"; next }
  /^```$/ { file = ""; next }
  file { print > file }
' "$package/README.md"

for example in *.example; do
  cp "$example" src/main.stet
  stet build src/main.stet --dev -o app
  ./app | diff "${example%.example}.expected" -
done
