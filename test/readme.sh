#!/bin/sh
# Builds README.md's examples in a new project that adds the package, and checks what they print.
set -e
package=$PWD
project=$(mktemp -d)
trap 'rm -rf "$project"' EXIT

# Prints the code blocks that are marked with that language.
blocks() { sed -n "/^\`\`\`$1\$/,/^\`\`\`\$/p" "$package/README.md" | grep -v '^```'; }

cd "$project"
stet new . tool empty
stet add "$package" vm/dispatch
blocks stet > src/main.stet
stet run src/main.stet > printed.txt
blocks text | diff - printed.txt
