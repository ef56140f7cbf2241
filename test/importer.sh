#!/bin/sh
# Adds this package to a new program, as README.md says to, and checks what that program can write.
set -eu

package=$PWD
scratch=$(mktemp -d)
trap 'rm -r "$scratch"' EXIT
stet new "$scratch/app" tool empty
cd "$scratch/app"

# It exits with 3 to say that the package has to be trusted.
stet add "$package" firm/families || [ $? = 3 ]
sed -i.old 's|^package firm/families .*|& trusted|' package.stet

echo "A function that calls the package can list the ports that it uses."
cat > src/main.stet <<'END'
import firm/families { Families }

fn scan() -> List<List<Int>> uses Families, families.Nodes {
  _ = families.merge(0, 2)
  families.groups()
}

fn main() {
  with Families = families.new(3) { Console.print("{scan()}") }
}
END
listing=$(stet run src/main.stet)
[ "$listing" = "[[0, 2], [1]]" ]

echo "It can't get round a prohibition by changing the nodes itself."
cat >> src/main.stet <<'END'

fn force_merge() { families.Nodes.set_shortcut(2, 0, 1) }
END
stet check 2>&1 | grep 'not-listed: `Nodes` is marked `internal`'

echo "Inside a collection of 4, it can't supply a count of its own."
cat > src/main.stet <<'END'
import firm/families { Families }

type Own { count: Size }

Own is Families {
  fn document_count(self) -> Size { @count }
}

fn main() {
  with Families = families.new(4) {
    with Families = Own { count: 8 } { _ = families.merge(2, 4) catch e { Console.print("{e}") } }
    for count in [8, 2] {
      with Families = Own { count } { Console.print("{families.groups()}") }
    }
  }
}
END
answers=$(stet run src/main.stet 2>&1) || true
echo "$answers"
echo "$answers" | grep -q 'error: provider-mismatch' || [ "$answers" = "there is no document 4
[[0], [1], [2], [3]]
[[0], [1], [2], [3]]" ]
