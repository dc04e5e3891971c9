#!/bin/sh
# Plays the first game in README.md with the built program, $PROGRAM, and then four games of ten
# thousand sentences each.
set -eu

"$PROGRAM" > out <<'END'
A big dog chased Mia. She climbed up the slide.
forwards
sideways
An old duck tickled her.
home
quit
END
grep '^  [ *] ' out > stories
cat > expected <<'END'
    Mia chased a big dog.
    The slide climbed up her.
    Mia chased a small dog.
    The slide climbed down her.
    Mia chased a big dog.
    The slide climbed up her.
    A young duck tickled her.
    A big dog chased Mia.
    She climbed up the slide.
  * She tickled a young duck.
END
diff expected stories

# Ten thousand sentences are thrown away and brought back by undo. Then they go over the bar in every
# way, and come home just as they were typed.
awk 'BEGIN {
  for (i = 0; i < 5000; i++) print "A big dog chased Mia.\nShe threw ball number " i " to Tom."
}' > story
{ cat story; printf 'new\nundo\nforwards\nsideways\nbackwards\nhome\n'; } | "$PROGRAM" > out
sed -n '/^The real afternoon:/,/^$/s/^    //p' out > pages
cat story story | diff - pages

# They're taught in the other world, after they've all been written.
{ cat story; printf 'sideways\nteach noun dog mouse\nteach verb chase bite\n'; } | "$PROGRAM" > out
test "$(grep -c '^    A small mouse chased Mia\.$' out)" = 5000
test "$(grep -c '^    A small mouse bit Mia\.$' out)" = 5000

# They're all typed on one line. The first and the last are erased with time reversed, and stay gone
# through a lesson, and through the undoing of a third erase. The first "she" has lost her Mia.
{
  tr '\n' ' ' < story
  printf '\nbackwards\nerase 10000\nerase 1\nkeep verb chase\nerase 5000\nundo\nhome\n'
} | "$PROGRAM" > out
sed -n '/^The real afternoon:/,/^$/s/^    //p' out > pages
sed '1d;$d;2s/^She/Mia/' story | diff - pages

# The last "it" is still the bike, after ten thousand that stand for nothing.
awk 'BEGIN { for (i = 0; i < 5000; i++) print "It was my turn.\nMia was it." }' > story
{ echo 'I got a bike.'; cat story; printf 'It had a bell.\nerase 1\n'; } | "$PROGRAM" > out
sed -n '/^The real afternoon:/,/^$/s/^    //p' out > pages
{ cat story; echo 'A bike had a bell.'; } | diff - pages
