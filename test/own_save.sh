#!/bin/sh
# Runs the built program, $PROGRAM, with an output sent to the save that it reads, which mustn't change.
. "$(dirname "$0")/helpers.sh"

refusal='the output would go into the save itself'

touch game
ln game hard_link
ln -s game soft_link

for save in 'script Cat\n1 stop\n' 'script Cat\n1 fly\n' 'not a save\n'; do
  printf "$save" | tee game > original
  for input in game ./game hard_link soft_link '< game' '- < game' '--flatten game' '--flatten < game'; do
    for output in '>> game' '1<> game' '>> soft_link' '--output game' '--output ./game' \
        '--output soft_link' '--output hard_link' '--output other >> game'; do
      expect_exit 2 "$input $output 2> err"
      expect_report "$refusal"
      cmp original game
    done

    for output in '2>> game' '2<> game' '>> game 2>&1'; do
      expect_exit 2 "$input > out $output"
      test ! -s out
      cmp original game
    done
  done
done

# Here the shell has already emptied the save, which mustn't pass for a success.
expect_exit 2 'game > game 2> err'
expect_report "$refusal"
expect_exit 2 'game --output other > game 2> err'
expect_report "$refusal"
test ! -e other

# Reports mustn't end up in a file that --output leaves as it was.
printf 'script Cat\n1 stop\n' | tee game > original
printf 'script Cat\nend\n' > mistaken
for input in mistaken '--flatten mistaken' absent; do
  for output in game soft_link; do
    expect_exit 2 "$input --output $output 2>> game"
    cmp original game
  done
done

# A device may be both input and output, as a terminal is. So may a file that isn't the save.
expect_exit 0 '< /dev/null > /dev/null 2>&1'
expect_exit 2 '--output /dev/null < /dev/null 2> err'
expect_report "\"/dev/null\" wasn't written: there are no scripts"
expect_exit 0 'original --output /dev/null 2> /dev/null'
printf 'script Cat\n1 stop\n' > game
: > out
expect_exit 0 'game < out >> out'
printf 'script Cat\n  stop\n' | diff - out >&2
