#!/bin/sh
# Runs the simulations in C that rule readings out. It runs in the package's folder.
# They're apart from hosts.sh so that each script takes well under a minute. Scripts run side by side,
# so this one builds the library in a folder of its own.
set -eu

out=dist/with-gaps
stet build --lib c ramps.stet -o $out

for host in observe gaps; do
  cc -O2 -Wall -Wextra -Werror -iquote $out hosts/c/$host.c $out/ramps_rt.c $out/libramps.a \
    -pthread -lm -o $out/$host
done

$out/observe --gaps 1024 10
$out/observe --gaps 512 100
$out/gaps
