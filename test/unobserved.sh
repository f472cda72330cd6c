#!/bin/sh
# Has the built program, $PROGRAM, watch two processes that lock nothing.
set -eu

sleep 60 >> register 2> /dev/null &
first=$!
sleep 60 >> register 2> /dev/null &
second=$!
trap 'kill $first $second' EXIT

# Each one is still a copy of this shell until it has opened the register.
for pid in $first $second; do
  until grep -qx sleep /proc/$pid/comm; do sleep 0.05; done
done

code=0
"$PROGRAM" --samples 3 $first $second > out || code=$?
cat out
test $code = 3
grep -qF "UNOBSERVED sleep[$second]: never seen locking in 3 samples" out
