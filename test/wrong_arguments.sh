#!/bin/sh
# A wrong position, word, or number of marks or destinations has to stop the program. Otherwise a
# record with no mark would silently be dropped, and `set` could hide one past the table's end.
set -e

work=$(mktemp -d)
trap 'rm -rf "$work"' EXIT
stet build tests/programs/wrong_arguments.stet -o "$work/program"

# Takes a call, and the lowest and highest numbers that it has to accept.
check_limits() {
  "$work/program" "$1" "$2"
  "$work/program" "$1" "$3"
  for number in $(($2 - 1)) $(($3 + 1)); do
    if "$work/program" "$1" $number 2> "$work/log"; then
      echo "$1 accepted $number"
      exit 1
    fi

    grep -q "Table.$1: require" "$work/log"
  done
}

check_limits get 0 1
check_limits set 0 1
check_limits sort_by 0 2
for call in compact expand scatter; do check_limits $call 2 2; done

# Takes a call, one of its arguments, the numbers that it has to accept, and those that it mustn't.
check_argument() {
  for number in $3; do "$work/program" "$1 $2" "$number"; done
  for number in $4; do
    if "$work/program" "$1 $2" "$number" 2> "$work/log"; then
      echo "$1 accepted $number as its $2"
      exit 1
    fi

    grep -q "Table.$1: require" "$work/log"
  done
}

check_argument total_by key_length '1 4' '0'
check_argument total_by key_word '0 2' '-1 3'
check_argument total_by word '1 2' '-1 0 3'
check_argument total_by later_word '2' '0 1 3'
check_argument total_by word_of_longer_key '2' '0 1'
check_argument match_by key_lengths '1 4' '0'
check_argument match_by second_key_length '2' '0 1 3'
check_argument match_by key_word '0 2' '-1 3'
check_argument match_by second_key_word '0 1' '-1 2'
check_argument match_by word '0 2' '-1 3'
check_argument match_by later_word '0 2' '1 3'
check_argument match_by from '0 1' '-1 2'
