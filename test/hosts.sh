#!/bin/sh
# Builds the library for C, and runs the demo in hosts/c and the tests in test/c.
# It runs in the package's folder.
set -eu

stet build --lib c dhcp.stet -o dist/c

# A sandbox may refuse anything else that the library asks of the system, and no proof covers that.
# So it may only use memory, and report that it has run out.
nm -u dist/c/libdhcp.a > dist/imports.txt
grep -q malloc dist/imports.txt
allowed='dhcp_stet_.*|malloc|calloc|realloc|free|memcmp|memcpy|memmove|memset|writev|abort'
if awk '$1 == "U" { print $2 }' dist/imports.txt | grep -Evx "$allowed"; then
  echo "the library calls the functions above, which a sandbox may refuse" >&2
  exit 1
fi

# Builds dist/NAME from the source files that follow the name.
compile() {
  name=$1
  shift
  cc -O2 -Wall -Wextra -Werror -iquote dist/c "$@" dist/c/libdhcp.a -o "dist/$name"
}

compile offer hosts/c/offer.c
dist/offer < hosts/c/discover.hex > dist/offer.txt
diff -u test/c/offer.expected dist/offer.txt

# A packet that's cut short is refused.
status=0
head -n 3 hosts/c/discover.hex | dist/offer 2> dist/offer.txt || status=$?
test "$status" = 1
grep -q malformed dist/offer.txt

# Prints the README's fenced block in this language.
readme_block() {
  awk -v start='```'"$1" '$0 == "```" { inside = 0 } inside; $0 == start { inside = 1 }' README.md
}

# The README's example prints what it's said to.
readme_block c > dist/example.c
compile example dist/example.c
dist/example > dist/example.txt
readme_block text | diff -u - dist/example.txt

compile routes test/c/routes.c
dist/routes < hosts/c/discover.hex

# A daemon that's refused random bytes gets the same results as any other.
compile many_options test/c/many_options.c
dist/many_options > dist/many_options.txt
compile many_options test/c/many_options.c test/c/no_random.c
dist/many_options > dist/sandboxed.txt
cmp dist/many_options.txt dist/sandboxed.txt

compile checks test/c/checks.c
dist/checks
if command -v valgrind > /dev/null; then
  valgrind -q --error-exitcode=1 --leak-check=full dist/checks > /dev/null
fi
