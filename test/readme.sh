#!/bin/sh
# Runs the examples in README.md and GUIDE.md, and checks that they print what those say.
set -eu

mkdir -p tmp/readme
trap "rm -r tmp/readme" EXIT

# Its arguments are the page, the example's place on it, and what it should print. Inside the
# package, it's imported by its own name.
prints() {
  awk -v wanted="$2" '/^```/ { inside = ($0 == "```stet" && ++seen == wanted); next } inside' "$1" |
    sed 's|local/runonce|runonce|' > tmp/readme/example.stet
  printed=$(stet run tmp/readme/example.stet)
  if [ "$printed" != "$3" ]; then
    printf 'Example %s of %s should have printed:\n%s\nIt printed:\n%s\n' "$2" "$1" "$3" "$printed"
    exit 1
  fi
}

prints README.md 1 'to 1: paid
to 1, replayed: paid'

prints GUIDE.md 1 '1 pending
the server runs pay 5
1 pending
pay 5: paid
0 pending'

prints GUIDE.md 2 'pay 2: done
pay 3: later
pay 1: done
pay 3: done'
