#!/bin/sh
# Builds the library for C, and runs its callers. It runs in the package's folder.
set -eu

stet build --lib c dhcp.stet -o dist/c

compile() {
  cc -O2 -Wall -Wextra -Werror -iquote dist/c "hosts/c/$1.c" dist/c/libdhcp.a -o "dist/$1"
}

compile offer
dist/offer < hosts/c/discover.hex > dist/offer.txt
diff -u hosts/c/offer.expected dist/offer.txt

# A packet that's cut short is refused.
status=0
head -n 3 hosts/c/discover.hex | dist/offer 2> dist/offer.txt || status=$?
test "$status" = 1
grep -q malformed dist/offer.txt

compile routes
dist/routes < hosts/c/discover.hex

compile checks
dist/checks
if command -v valgrind > /dev/null; then
  valgrind -q --error-exitcode=1 --leak-check=full dist/checks > /dev/null
fi
