#!/bin/sh
# Follows README.md to use the package from a new program, which has to run and pass `stet prove`.
# That proves much of the package again, and without the proofs that are saved in proofs/found/.
# It takes about a minute with an empty cache. Run it from the top folder after changing a proof.
set -e
package=$PWD
program=$(mktemp -d)
trap 'rm -rf "$program"' EXIT

cd "$program"
stet new . tool empty
stet add "$package" acme/fairlock
echo '  may use Clock, tasks' >> package.stet
awk '/^```/ { fences++; next } fences == 1' "$package/README.md" > src/main.stet
stet run
stet prove --thorough
