#!/bin/sh
# The package relies on the compiler to keep records secret, so a program that branches on what a
# table returns mustn't build until it says `reveal`.
set -e

mkdir -p tmp
work=$(mktemp -d tmp/misuse_XXXXXX)
trap 'rm -rf "$work"' EXIT

build() {
  cat > "$work/main.stet" <<END
import oblivious { Table }

fn main() {
  var table = Table<1>()
  table.push([1])
  $1
}
END
  stet build "$work/main.stet" --dev -o "$work/main" > "$work/log" 2>&1
}

expect_rejected() {
  if build "$1"; then
    echo "this was accepted: $1"
    exit 1
  fi

  grep -q secret-flow "$work/log"
}

for condition in 'table.get(0).0' 'table.get(0).1[0] > 0' 'table.count() > 0' \
  'table.place([2]).1 > 0'; do
  expect_rejected "if $condition { Console.print(\"yes\") }"
done

build 'if reveal (table.count() > 0) { Console.print("yes") }'
test "$("$work/main")" = yes

# The table is full, so once the answer is revealed, each of these prints "false".
for use in 'if not PLACED { Console.print("false") }' 'Console.print("{PLACED}")' \
  'while PLACED { Console.print("true") }; Console.print("false")'; do
  expect_rejected "$(echo "$use" | sed 's/PLACED/table.place([2]).0/')"
  build "$(echo "$use" | sed 's/PLACED/(reveal table.place([2]).0)/')"
  test "$("$work/main")" = false
done
