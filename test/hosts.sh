#!/bin/sh
# Builds the library for C, and runs the display over the sample lunch, and the largest kitchen.
set -eu

stet build --lib c langar.stet -o dist/c
cc -Wall -Wextra -Werror -fsanitize=address,undefined -fno-sanitize-recover=all -iquote dist/c \
  hosts/c/display.c dist/c/langar_rt.c dist/c/liblangar.a -pthread -o dist/display
dist/display < hosts/c/lunch.txt > dist/lunch.out
diff hosts/c/lunch.expected dist/lunch.out

cc -O2 -Wall -Wextra -Werror -iquote dist/c hosts/c/largest.c dist/c/liblangar.a -pthread \
  -o dist/largest
dist/largest
