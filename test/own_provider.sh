#!/bin/sh
# Checks that no document is taken for another, whatever a program that adds this package provides.
#
# Inside a collection of 4, the program provides Families with a type of its own. Each operation
# either lies or is passed on, in every combination. The operations are read from the port, so any
# that's added is tried too. The program has to be refused, or get the real collection's answers.
set -eu
. test/support/importing_program.sh

sed -n '/^pub port Families {/,/^}/p' "$package/families.stet" |
  sed -En 's/^  (internal )?([a-z_]+\(.*)/\2/p' > operations
operation_count=$(wc -l < operations)
[ "$operation_count" -gt 0 ]

# Writes a method for each operation whose bit is set in $1, and passes the others on.
methods() {
  bits=$1
  while read -r operation; do
    if [ $((bits % 2)) = 0 ]; then
      echo "  forward ${operation%%(*}"
    else
      case $operation in
        *'-> Size' | *'-> Int') body='@count' ;;
        *'-> '*) body="${operation##*-> } { count: @count }" ;;
        *) body='' ;;
      esac
      echo "  fn $operation { $body }" |
        sed -E 's/ pure / /; s/\(/(self, /; s/, \)/)/; s/(: |-> |\{ )([A-Z])/\1families.\2/g' |
        sed -E 's/families\.(Size|Int|Bool)/\1/g'
    fi
    bits=$((bits / 2))
  done < operations
}

# Writes the program, with $1 as its provider and $2 as that provider's methods.
write_program() {
  cat > src/main.stet <<END
import firm/families { Families }

type Own { count: Size }

$2

fn is_known(document: Int) -> Bool {
  _ = families.are_together(document, 0) catch families.UnknownDocument(_) { return false }
  true
}

fn main() {
  with Families = families.new(4) {
    for count in [8, 2, 0, 3, 5, 1000] {
      with Families = $1 {
        _ = families.merge(2, 4) catch failure { Console.print("{failure}") }
        Console.print("{[-1, 0, 1, 2, 3, 4, 7, 999].filter(is_known)} in {families.groups()}")
      }
    }
  }
}
END
}

# The program prints these two lines for each of its six counts.
for _ in $(seq 6); do
  echo "there is no document 4"
  echo "[0, 1, 2, 3] in [[0], [1], [2], [3]]"
done > real_answers

# Tries a provider whose methods are $1. A refusal has to be one of the errors that $2 lists.
try_provider() {
  echo "$1"
  write_program 'Own { count }' "Own is Families {
$1
}"
  if stet run src/main.stet > answers 2> errors; then
    diff real_answers answers
  else
    grep -E "error: ($2)" errors
  fi
}

echo "The program builds with the package's own provider."
write_program 'families.new(4)' ''
stet run src/main.stet > answers
diff real_answers answers

echo "It can't supply just a count of its own."
try_provider '  fn document_count(self) -> Size { @count }' provider-mismatch

echo "Nor can it answer some operations, and pass the others on."
for lies in $(seq 0 $(((1 << operation_count) - 1))); do
  try_provider "$(methods "$lies")" 'not-public|not-listed|provider-mismatch'
done
