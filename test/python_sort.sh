#!/bin/sh
# Fits the results of sorting 3,000 items by a judge who is wrong 1 time in 100, plus one win of the
# worst over the best. These very results once took minutes to fit, and it takes Python's own sort to
# make them.
set -eu
if ! python3 -c 'import sys; sys.exit(sys.version_info[:2] != (3, 11))'; then
  echo "only Python 3.11 is known to give these results" > "$SKIP_FILE"
  exit 0
fi

scratch=$(mktemp -d)
trap 'rm -rf "$scratch"' EXIT

python3 > "$scratch/wins" <<'END'
import functools, random

size, rng = 3000, random.Random(1)

def judge(a, b):
    a_wins = (a < b) != (rng.random() < 0.01)
    print(*((a, b) if a_wins else (b, a)))
    return -1 if a_wins else 1

sorted(rng.sample(range(size), size), key=functools.cmp_to_key(judge))
print(size - 1, 0)
END

stet build tests/sorting/from_python.stet -o "$scratch/check"
cd "$scratch"
./check
