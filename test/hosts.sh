#!/bin/sh
# Builds the library for C, and runs the C callers' tests. It runs in the package's folder.
set -eu

stet build --lib c vague.stet -o dist/c

# The sanitizers fail a test that leaks a result or reads past one.
compile() {
  cc -g -Wall -Wextra -Werror -fsanitize=address,undefined -fno-sanitize-recover=all \
    -iquote dist/c "hosts/c/$1.c" dist/c/libvague.a -pthread -o "dist/$1"
}

compile when
sh hosts/c/test_when.sh dist/when

compile test_api
dist/test_api
