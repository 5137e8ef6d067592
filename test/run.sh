#!/bin/sh
# Tests the output and exit codes of the built program, $PROGRAM. It runs in an empty folder.
set -eu

# Runs a command, saves what it prints in the files out and err, and checks its exit code.
expect_exit() {
  expected_code=$1
  shift
  code=0
  "$@" > out 2> err || code=$?
  if [ "$code" != "$expected_code" ]; then
    echo "$*: expected exit code $expected_code, but got $code: $(cat err)"
    exit 1
  fi
}

expect_text() {
  grep -qF -- "$2" "$1" || { echo "expected '$2' in $1, but got: $(cat "$1")"; exit 1; }
}

# A whole game, won with the help of a nudge.
printf '%s\n' bbbb bbba .aaa aaaa aaaa b bbaa aa.a aaaa aaaa abbb 'nudge rover' bb.b b > moves
expect_exit 0 "$PROGRAM" 7 < moves
expect_text out 'Pip scurries back'
expect_text out 'You win!'

# The same nudge catches neither of the other rivals, who are both somewhere else by then.
expect_exit 0 "$PROGRAM" 7 --rival drowsy < moves
expect_text out 'you 4 to the attic, Pip 11 to the attic'
expect_exit 0 "$PROGRAM" 7 --rival sly < moves
expect_text out 'you 4 to the attic, Pip 7 to the attic'

# The race ends by itself, and the program with its input, at both ends of the range of seeds.
yes . | head -n 100 > waits
for seed in 7 9223372036854775807 -9223372036854775808; do
  expect_exit 0 "$PROGRAM" "$seed" < waits
  expect_text out 'Pip wins!'
  expect_text out 'The race is over.'
done

# In house 352 these nudges send Pip back forever. All of that long race can be gone over and undone.
{
  printf '%s\n' aaab b.b .bba a..a aaaa .aaa a..a
  yes 'nudge uncle
.' | head -n 2000
  printf '%s\n' recap 'retry 2007' undo 'retry 1' hint
} > long
expect_exit 0 "$PROGRAM" 352 < long
expect_text out '2007  ....  '
expect_text out 'Back to just before turn 2006.'
printf 'hint\n' | "$PROGRAM" 352 | tail -n 2 > fresh
tail -n 2 out | cmp - fresh

# Slow nights are played to their end, and one with no way through is refused.
expect_exit 0 "$PROGRAM" 510 --awake nana,uncle --rival drowsy < waits
expect_text out 'Pip wins!'
expect_exit 0 "$PROGRAM" 1721 --awake dad,uncle --rival sly < waits
expect_text out 'Pip wins!'
expect_exit 2 "$PROGRAM" 7 --awake dad,uncle < waits
expect_text err '--awake'
test ! -s out

# A refusal is one line, whatever the name holds.
expect_exit 2 "$PROGRAM" 7 --awake "$(printf 'da\nd\377')" < waits
expect_text err '--awake'
test "$(wc -l < err)" = 1

# Neither a 10 MB line nor one that isn't UTF-8 ends the game.
{ head -c 10000000 /dev/zero | tr '\0' a; printf '\n\377\nquit\n'; } > odd
expect_exit 0 "$PROGRAM" 7 < odd
expect_text out 'four moves at most'
expect_text out "didn't follow"
expect_text out 'Good night'

# A folder is input that can't be read.
expect_exit 1 "$PROGRAM" 7 < .
expect_text err 'standard input'

expect_exit 2 "$PROGRAM" attic

expect_exit 0 "$PROGRAM" --help
expect_text out usage
expect_text out '--awake NAMES'
