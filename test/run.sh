#!/bin/sh
# Plays the built program, $PROGRAM. It runs in an empty folder.
set -eu

expect_text() {
  grep -qF -- "$1" out || { echo "expected '$1', but got: $(tail -n 40 out)"; exit 1; }
}

# A whole season, with every page read before each party, fits an 80-column terminal.
for party in 1 2 3 4 5 6 7 8 9 10 11; do
  printf '%s\n' help rules calendar catalog disguises rack week gossip suggest 'who ada' \
    'party anyway'
done | "$PROGRAM" --seed 1 > out
expect_text 'The season is over'
test "$(grep -c '^== The Lorgnette' out)" = 11
test "$(grep -c '.\{80\}' out)" = 0

# Bytes that aren't text, a number too large for any rack and a line of 10 MB are all answered.
{
  printf '\377\376\n'
  printf 'dye 9223372036854775807 gold\r\n'
  head -c 10000000 /dev/zero | tr '\0' x
  printf '\nquit'
} | "$PROGRAM" --seed -9223372036854775808 > out
test "$(grep -c "That isn't a command" out)" = 2
expect_text "There's no piece 9223372036854775807."
expect_text 'You put up the shutters.'

# A reservation of 10 MB is kept, and rushed on its day.
{
  printf 'reserve hugo friday'
  awk 'BEGIN { for (i = 0; i < 5000000; i++) printf " 2" }'
  printf '\ndress ada 2\nparty anyway\n'
} | "$PROGRAM" --seed 3 > out
expect_text 'Piece 2 was rushed for Mayor Hugo.'

# A suggestion that's padded to 10 MB is taken, and one with millions of models isn't.
{
  printf 'party anyway\nparty anyway\nsuggest hugo'
  awk 'BEGIN { for (i = 0; i < 2000000; i++) printf " cora" }'
  printf '\nsuggest hugo'
  head -c 10000000 /dev/zero | tr '\0' ' '
  printf 'cora\n'
} | "$PROGRAM" --seed 3 > out
expect_text 'Say it like this: suggest [NAME MODEL]'
expect_text 'The sherry does its work. You have 38 crowns.'

# A piece that's named five million times is taken once, with one warning of the twin that's left.
take_cape() {
  {
    printf 'party anyway\nparty anyway\n%s %s 2 9 12 18\n' "$1" "$2"
    printf "buy %s for $3\n" 'blue tricorn' 'crimson tailcoat' 'crimson cutlass'
    printf '%s %s' "$1" "$4"
    awk 'BEGIN { for (i = 0; i < 5000000; i++) printf " 9" }'
  } | "$PROGRAM" --seed 3 > out
  test "$(grep -c '^TWINS!' out)" = 1
}
take_cape dress hugo lucius basil
expect_text 'TWINS! Mayor Hugo is left 73% like Judge Lucius.'
take_cape reserve 'nell friday' 'isolde friday' 'jasper friday'
expect_text 'TWINS! Nell the florist is left 73% like Madame Isolde.'
