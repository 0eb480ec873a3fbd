#!/bin/sh
# Runs each example of the display in README.md, and compares what it prints with the next block.
set -eu

rm -rf dist/readme
stet build --lib c langar.stet -o dist/readme/out
mkdir -p dist/readme/hosts/c
cp hosts/c/display.c hosts/c/lunch.txt dist/readme/hosts/c
cd dist/readme
cc -iquote out hosts/c/display.c out/liblangar.a -pthread -o out/display

awk '
  /^```sh$/ { file = "example" ++count ".sh"; next }
  /^```text$/ { file = "example" count ".expected"; next }
  /^```$/ { file = "" }
  file { print > file }' ../../README.md

for expected in example*.expected; do
  sh "${expected%.expected}.sh" | diff "$expected" -
done
