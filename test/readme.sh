#!/bin/sh
# Checks that each example in README.md is a whole program, and prints what the page says.
set -eu
. test/support/importing_program.sh

# Prints the block of README.md that's number $2 among those marked $1.
block() {
  awk -v fence="\`\`\`$1" -v wanted="$2" '
    /^```/ { is_inside = $0 == fence && ++seen == wanted; next }
    is_inside
  ' "$package/README.md"
}

example_count=$(grep -c '^```stet$' "$package/README.md")
for example in $(seq "$example_count"); do
  echo "Example $example"
  block stet "$example" > src/main.stet
  stet run src/main.stet > printed
  block text "$example" | diff - printed
done
