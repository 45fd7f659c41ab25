#!/bin/sh
# Adds the package to a new, empty project as README.md says, which has to go without a complaint.
set -eu

package=$PWD
work=$(mktemp -d)
trap 'rm -rf "$work"' EXIT

cd "$work"
stet new app tool empty > /dev/null
cd app

status=0
stet add "$package" radio/loudenough > ../printed 2>&1 || status=$?
cat ../printed
[ "$status" = 0 ] && ! grep -q -e 'error:' -e 'NOT PROVED' -e 'NOT READY' ../printed
