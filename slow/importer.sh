#!/bin/sh
# An importer's release proves the package's `proved require` lines again, for its own widths and
# observers. This checks that some of those pass, and that `stet add` warns of no panic. Run it from
# the project's folder after you change a claim. It takes a few minutes.
set -e

package=$PWD
work=$(mktemp -d)
trap 'rm -rf "$work"' EXIT
cd "$work"

head -n 1 "$package/package.stet" > package.stet
echo 'fn main() {}' > main.stet

# It stops to ask for the grant.
stet add "$package" acme/oblivious > log 2>&1 || grep -q 'NOT GRANTED' log
echo '  may reveal' >> package.stet
grep guards log
if grep '`panic`' log; then exit 1; fi

for types in '1, Unobserved' '5, Recorder' '64, Unobserved' '1500, Recorder'; do
  cat > main.stet <<END
import acme/oblivious { Fill, Table, ${types#*, } }

fn main() {
  var table = Table<$types>()
  for id in reverse 0..100 { table.push([u64(id); ${types%,*}]) }
  table.sort_by(0)
  table.compact(List.filled_by(table.size, at => at % 2 == 1))
  table.pad_to(50)
  table.expand(List.filled_by(table.size, at => 2 * at), 100)
  table.scatter(List.filled_by(table.size, at => 99 - at), 100)
  table.truncate(2)
  Console.print("{reveal table.count()} {reveal table.get(1).1[0]}")

  table.push([99; ${types%,*}])
  var second = copy table
  _ = table.match_by([0], edit second, [0], [Fill { word: 0, from: 0, way: :sum }])
  table.total_by([0])
  Console.print("{reveal table.count()} {reveal table.get(0).1[0]}")
  Console.print("{reveal table.place([7; ${types%,*}]).1}")
}
END
  stet release main.stet > log 2>&1 || { cat log; exit 1; }
  test "$(out/main)" = "$(printf '1 99\n1 198\n1')"
  echo "Table<$types> was released"
done
