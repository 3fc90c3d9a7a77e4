#!/bin/sh
# Adds the package to a new program, as README.md says, and releases the README's example.
#
# A program's release proves much of the package again, and that search can fail where the
# package's own passes. So run this after changing a claim or a proof, from the project's top. It
# uses no cache, since one keeps old proofs through edits.
set -eu
package=$PWD
folder=$(mktemp -d)
trap 'rm -rf "$folder"' EXIT

cd "$folder"
stet new . tool empty > /dev/null
stet add "$package" local/convnet > /dev/null
sed -n '/^```stet$/,/^```$/p' "$package/README.md" | grep -v '^```' > src/main.stet
stet release --fresh
