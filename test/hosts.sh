#!/bin/sh
set -eu

# Builds the library for C++, and runs its callers. This runs in the package's folder.
stet build --lib c cranes.stet -o dist/c
(cd dist/c && cc -O2 -c cranes_rt.c cranes_try.c)

# Takes a program's name, and its folder if that isn't hosts/cpp.
build() {
  c++ -std=c++20 -O2 -Wall -Wextra -Werror -Idist/c -Ihosts/cpp "${2:-hosts/cpp}/$1.cpp" \
    dist/c/cranes_rt.o dist/c/cranes_try.o dist/c/libcranes.a -pthread -o "dist/$1"
}

build tests
dist/tests

build range_tests
dist/range_tests

build demo
dist/demo > dist/demo.out
diff hosts/cpp/demo.expected dist/demo.out

readme_block() { sed -n '/^```'"$1"'$/,/^```$/p' README.md | grep -v '^```'; }

readme_block cpp > dist/day.cpp
build day dist
dist/day > dist/day.out
readme_block output | diff - dist/day.out

build large_site
dist/large_site

build long_queue
dist/long_queue

build many_followers
dist/many_followers

build far_areas
dist/far_areas
