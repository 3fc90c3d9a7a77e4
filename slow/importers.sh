#!/bin/sh
# Adds the package to new programs, as README.md says, and releases each of them.
#
# A program's release proves much of the package again, and that search can fail where the
# package's own passes. So run this after changing a claim or a proof, from the project's top. It
# uses no cache, since one keeps old proofs through edits.
set -eu
package=$PWD
folder=$(mktemp -d)
trap 'rm -rf "$folder"' EXIT

# Releases the program on standard input, in a project with the given name.
release() {
  mkdir "$folder/$1"
  cd "$folder/$1"
  stet new . tool empty < /dev/null > /dev/null
  stet add "$package" local/convnet < /dev/null > /dev/null
  sed 's|^import convnet|import local/convnet|' > src/main.stet
  stet release --fresh
}

# Prints one of README.md's examples, counting from 1.
example() {
  awk -v wanted="$1" '/^```/ { inside = $0 == "```stet" && ++seen == wanted; next } inside' \
    "$package/README.md"
}

example 1 | release converter
example 2 | release checker
example 3 | release camera
example 4 | release no_panics
release demo < "$package/demo/main.stet"
release caller < "$package/slow/caller.stet"
