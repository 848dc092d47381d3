#!/bin/sh
# A wrong position, word, or number of marks or destinations has to stop the program. Otherwise a
# record with no mark would silently be dropped, and `set` could hide one past the table's end.
set -e

work=$(mktemp -d)
trap 'rm -rf "$work"' EXIT
stet build tests/programs/wrong_arguments.stet -o "$work/program"

# Takes a call, the numbers that it has to accept, and those that it mustn't. For a total or a match,
# the call's name is followed by the argument that gets the number.
check() {
  for number in $2; do "$work/program" "$1" "$number"; done
  for number in $3; do
    if "$work/program" "$1" "$number" 2> "$work/log"; then
      echo "$1 accepted $number"
      exit 1
    fi

    grep -q "Table.${1%% *}: require" "$work/log"
  done
}

check get '0 1' '-1 2'
check set '0 1' '-1 2'
check sort_by '0 2' '-1 3'
for call in compact expand scatter; do check $call '2' '1 3'; done

check 'total_by key_length' '1 4' '0'
check 'total_by key_word' '0 2' '-1 3'
check 'total_by word' '1 2' '-1 0 3'
check 'total_by later_word' '2' '0 1 3'
check 'total_by word_of_longer_key' '2' '0 1'
check 'match_by key_lengths' '1 4' '0'
check 'match_by second_key_length' '2' '0 1 3'
check 'match_by key_word' '0 2' '-1 3'
check 'match_by second_key_word' '0 1' '-1 2'
check 'match_by word' '0 2' '-1 3'
check 'match_by later_word' '0 2' '1 3'
check 'match_by from' '0 1' '-1 2'
