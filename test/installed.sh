#!/bin/sh
# Adds the package to an empty project, as a user would, and runs README.md's examples there. An
# import that works inside this folder can still fail once the package is in another's deps/.
set -eu

. test/support/user_project.sh

# Prints the nth of README.md's blocks in this language.
block() {
  awk -v fence="\`\`\`$1" -v nth="$2" '
    $0 == "```" { inside = 0 }
    inside { print }
    $0 == fence { inside = ++seen == nth }
  ' "$package/README.md"
}

for nth in $(seq "$(grep -c '^```stet$' "$package/README.md")"); do
  block stet "$nth" > src/main.stet
  stet run src/main.stet > printed.txt
  block text "$nth" | diff - printed.txt
done
