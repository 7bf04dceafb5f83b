#!/bin/sh
set -eu

# Builds the library for C++, and runs its callers. This runs in the package's folder.
stet build --lib c cranes.stet -o dist/c
(cd dist/c && cc -O2 -c cranes_rt.c cranes_try.c)

build() {
  c++ -std=c++20 -O2 -Wall -Wextra -Werror -Idist/c "hosts/cpp/$1.cpp" \
    dist/c/cranes_rt.o dist/c/cranes_try.o dist/c/libcranes.a -pthread -o "dist/$1"
}

build tests
dist/tests

build range_tests
dist/range_tests

build demo
dist/demo > dist/demo.out
diff hosts/cpp/demo.expected dist/demo.out

build large_site
dist/large_site

build long_queue
dist/long_queue

build many_followers
dist/many_followers

build far_areas
dist/far_areas
