#!/bin/sh
# Tries the built game, $PROGRAM. It runs in an empty folder.
set -e

# A seed gives the same game every time, and the first train can be got through on time.
printf '%s\n' 'make tea' 'answer the bell' wait 'set the road' wait quit > wishes
"$PROGRAM" --seed 1 < wishes > first
"$PROGRAM" --seed 1 < wishes > second
cmp first second
grep -q 'The Atlantic express is through, on time' first

# Bytes that aren't text only puzzle the arms.
printf '\377\376\000\nmake tea\n' | "$PROGRAM" > out
grep -q 'Not all of that made sense' out
grep -q 'makes the tea' out

# A very long game. Without the apologies, the arms would soon strike with a train on the line.
# Without the orders, they'd sooner or later be too tired for it, and to make the tea that rests them.
apologies=$(printf 'sorry %s, ' Admiral Beryl Clive Dot Eustace Fenella Gus Hilda)
orders="$(printf '%s must set the road, ' Admiral Fenella Gus Hilda) Dot must hold out the token"
yes "$apologies bell, set the road, token, log it, door, cat, stoke, tea, wait, $orders" \
  | head -n 20000 | "$PROGRAM" --seed 2 > out
test "$(grep -c '^END OF SHIFT' out)" -gt 500

# Each of its Saturdays has a Royal Train and an ending.
saturdays=$(grep -c '^END OF SHIFT, Saturday' out)
test "$(grep -c '^END OF THE WEEK' out)" -eq "$saturdays"
test "$(grep -c 'for the Royal Train, and' out)" -eq "$saturdays"

# The same game goes on with Gus asleep as often as he can be, and he wakes from each nap.
{
  yes "$apologies bell, set the road, token, log it, door, cat, stoke, tea, wait, $orders, Gus nap" \
    | head -n 20000
  printf '%s\n' wait wait wait wait wait
} | "$PROGRAM" --seed 2 > out
naps=$(grep -c '^Gus curls up' out)
test "$(grep -c '^END OF SHIFT' out)" -gt 400
test "$naps" -gt 2000
test "$(grep -c '^Gus wakes up' out)" -eq "$naps"

# A very long line, in which every arm that can reach the stove is soon busy.
{
  printf '%s\n' wait wait wait wait wait wait
  printf 'Beryl must fill the kettle, Eustace must stoke, Gus must feed the cat, '
  yes 'make tea,' | head -n 50000 | tr -d '\n'
  echo
} | "$PROGRAM" --seed 3 > out
test "$(grep -c '^Nobody will make tea' out)" -eq 50000

# Very long lines that mustn't be carried out, and then the one that ends the game.
{
  yes 'who would make tea and' | head -n 50000 | tr '\n' ' '
  echo 'stoke the stove'
  yes 'I insist.' | head -n 200000 | tr '\n' ' '
  echo 'Quit.'
  yes 'make tea and' | head -n 50000 | tr '\n' ' '
  echo 'thank Clive and Gus'
  printf '%s\n' 'Bye!' 'make tea'
} | "$PROGRAM" --seed 1 > out
grep -q "The arms can't tell you that" out
grep -q 'type "quit" by itself' out
grep -q 'One arm to a wish' out
test "$(grep -c '^\[Monday' out)" -eq 4
test "$(grep -c '^\[Monday 09:00\]' out)" -eq 4
