#!/bin/sh
# The package relies on the compiler to keep records secret, so a program that branches on what a
# table returns mustn't build until it says `reveal`.
set -e

mkdir -p tmp
work=$(mktemp -d tmp/misuse_XXXXXX)
trap 'rm -rf "$work"' EXIT

build_branch_on() {
  cat > "$work/main.stet" <<END
import oblivious { Table }

fn main() {
  var table = Table<1>()
  table.push([1])
  if $1 { Console.print("yes") }
}
END
  stet build "$work/main.stet" --dev -o "$work/main" > "$work/log" 2>&1
}

for condition in 'table.get(0).0' 'table.get(0).1[0] > 0' 'table.count() > 0' \
  'table.place([2]) > 0'; do
  if build_branch_on "$condition"; then
    echo "a branch on $condition was accepted"
    exit 1
  fi

  grep -q secret-flow "$work/log"
done

build_branch_on 'reveal (table.count() > 0)'
test "$("$work/main")" = yes
