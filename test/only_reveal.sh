#!/bin/sh
# A claim in oblivious.stet says which calls may use `refuse_unless`. That only limits what the
# package reveals if it has no other `reveal`, which the compiler would allow.
set -e

reveals=$(sed 's|//.*||' oblivious.stet core/*.stet core/*/*.stet | grep -w reveal)
echo "$reveals"
test "$reveals" = '  if not reveal is_allowed { fail refusal }'
grep -A 1 '^fn refuse_unless(' oblivious.stet | grep -qF "$reveals"
