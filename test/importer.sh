#!/bin/sh
# Checks what a program that adds this package can write.
set -eu
. test/support/importing_program.sh

echo "A function that calls the package can list the ports that it uses."
cat > src/main.stet <<'END'
import firm/families { Families }

fn scan() -> List<List<Int>> uses Families, families.Nodes {
  _ = families.merge(0, 2)
  families.groups()
}

fn main() {
  with Families = families.new(3) { Console.print("{scan()}") }
}
END
listing=$(stet run src/main.stet)
[ "$listing" = "[[0, 2], [1]]" ]

echo "It can't get round a prohibition by changing the nodes itself."
cat >> src/main.stet <<'END'

fn force_merge() { families.Nodes.set_shortcut(2, 0, 1) }
END
stet check 2>&1 | grep 'not-listed: `Nodes` is marked `internal`'
