#!/bin/sh
# Plays a short game with the built program, $PROGRAM.
set -eu

printf 'Mia ran. Tom hid.\nbackwards\nZoe sang.\nhome\nquit\n' | "$PROGRAM" > out
grep '^  [ *] ' out > stories
cat > expected <<'END'
    Tom hid.
    Mia ran.
  * Zoe sang.
    Mia ran.
    Tom hid.
END
diff expected stories
