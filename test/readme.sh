#!/bin/sh
# Runs the examples in README.md, and checks that they print what it says.
set -eu

mkdir -p tmp/readme
trap "rm -r tmp/readme" EXIT

# Inside the package, it's imported by its own name.
prints() {
  awk -v wanted="$1" '/^```/ { inside = ($0 == "```stet" && ++seen == wanted); next } inside' README.md |
    sed 's|local/runonce|runonce|' > tmp/readme/example.stet
  printed=$(stet run tmp/readme/example.stet)
  if [ "$printed" != "$2" ]; then
    printf 'Example %s should have printed:\n%s\nIt printed:\n%s\n' "$1" "$2" "$printed"
    exit 1
  fi
}

prints 1 'to 1: paid
to 1, replayed: paid'

prints 2 '1 pending
the server runs pay 5
1 pending
pay 5: paid
0 pending'

prints 3 'pay 2: done
pay 3: later
pay 1: done
pay 3: done'
