#!/bin/sh
# Builds the library, and runs the C++ programs that call it. It runs in the package's folder.
set -eu

stet build --lib c earthwall.stet -o dist/c
cc -O2 -c dist/c/earthwall_rt.c -o dist/earthwall_rt.o
cc -O2 -c dist/c/earthwall_try.c -o dist/earthwall_try.o

build() {
  c++ -std=c++20 -O2 -Wall -Wextra -Werror -isystem dist/c -Ihosts/cpp "$1" \
    dist/earthwall_rt.o dist/earthwall_try.o dist/c/libearthwall.a -pthread -o "dist/$(basename "$1" .cpp)"
}

# Prints README.md's block of code in this language.
from_readme() {
  awk -v fence="\`\`\`$1" '/^```/ { is_inside = ($0 == fence); next } is_inside' README.md
}

build hosts/cpp/wall_test.cpp
dist/wall_test

from_readme cpp > dist/example.cpp
build dist/example.cpp
dist/example > dist/example.txt
from_readme text | diff - dist/example.txt

build hosts/cpp/compare_plans.cpp
dist/compare_plans dist/plans.svg > dist/plans.txt
# A plan has its title, the headings, eight years, their totals and then its gullies.
grep -A10 '^1\. Mend spouts, patch with shea$' dist/plans.txt | grep -q '^ *all  *0 '
grep -A11 '^5\. No upkeep$' dist/plans.txt | grep -q 'a gully from column 119, .* deep, [0-9]*% spout 2'
grep -q '^2\. Shea in the gullies, mud elsewhere$' dist/plans.txt
# The last column is the shortfall, and the plans come in order of its total.
test "$(grep -c 'litres shortfall$' dist/plans.txt)" = 5
awk '$1 == "all" { print $6 }' dist/plans.txt | LC_ALL=C sort -c -n -u
test "$(grep -c '^  *[1-8] ' dist/plans.txt)" = 40
test "$(grep -c ' 0% ' dist/plans.txt)" = 0
grep -q '</svg>' dist/plans.svg

build hosts/cpp/scale_test.cpp
dist/scale_test

# This only checks their answers.
build hosts/cpp/timed_cases.cpp
for name in rain no-dry-days damp-alone house repair; do dist/timed_cases "$name" > /dev/null; done
