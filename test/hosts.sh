#!/bin/sh
# Builds the library, and runs its callers in C. It runs in the package's folder.
set -eu

stet build --lib c ramps.stet -o dist/c

compile() {
  cc -O2 -Wall -Wextra -Werror -iquote dist/c "${2:-hosts/c}/$1.c" dist/c/ramps_rt.c \
    dist/c/libramps.a -pthread -lm -o "dist/$1"
}

# Prints README.md's block of code in this language.
from_readme() {
  sed -n '/^```'"$1"'$/,/^```$/p' README.md | grep -v '^```'
}

from_readme c > dist/example.c
compile example dist
dist/example > dist/example.txt
from_readme text | diff - dist/example.txt

compile first
dist/first > dist/first.txt
diff - dist/first.txt <<'END'
10.00 +- 0.48 counts/s
10.00 +- 0.76 counts/s, jump
2000.00 +- 7.11 counts/s, saturated
unknown, saturated
how full each pixel got:
0.0068
0.0576
1.0000, so mask it in the next exposure
1.0000, so mask it in the next exposure
without frame 3, and with each reading's flags:
0 0 0 0 1  10.00 +- 0.87 counts/s
0 0 4 0 0  10.00 +- 0.76 counts/s, jump
0 0 0 0 2  2000.00 +- 7.11 counts/s, saturated
0 2 2 2 2  unknown, saturated
END

compile boundary
dist/boundary

compile observe
dist/observe 2048 10
dist/observe 1024 10
dist/observe 512 100
dist/observe 1024 30
dist/observe --faint-border 1024 10
dist/observe --faint-border 512 100
dist/observe --stripe 2048 10
dist/observe --stripe 512 100
