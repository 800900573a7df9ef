#!/bin/sh
# Runs each example in README.md in a new project, and compares what it prints with the text block
# that follows it.
set -eu

package=$PWD
work=$(mktemp -d)
trap 'rm -rf "$work"' EXIT

# Prints the block of this language that has this number, counting from 1.
block() {
  awk -v fence="\`\`\`$1" -v wanted="$2" '
    $0 == "```" { inside = 0 }
    inside { print }
    $0 == fence { inside = ++count == wanted }
  ' "$package/README.md"
}

stet new "$work/user" tool empty > /dev/null
cd "$work/user"
stet add "$package" local/trifem

count=$(grep -c '^```stet$' "$package/README.md")
for number in $(seq "$count"); do
  block stet "$number" > src/main.stet
  block text "$number" > "$work/expected"
  stet run src/main.stet > "$work/printed"
  diff "$work/expected" "$work/printed"
done
