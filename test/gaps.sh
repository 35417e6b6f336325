#!/bin/sh
# Runs the simulations in C that rule readings out. It runs in the package's folder.
set -eu

out=dist/with-gaps
stet build --lib c ramps.stet -o $out

for host in observe gaps; do
  cc -O2 -Wall -Wextra -Werror -iquote $out hosts/c/$host.c $out/ramps_rt.c $out/libramps.a \
    -pthread -lm -o $out/$host
done

$out/observe --gaps 1024 10
$out/observe --gaps 512 100
$out/gaps
