#!/bin/sh
# Grades the example class with the built program, $PROGRAM. It runs in an empty folder.
set -eu
example=$(dirname "$0")/../examples/tip

"$PROGRAM" "$example/exercise.json" "$example/class" > printed
diff - printed <<'END'
student  arithmetic    bad answers   end of input  total
ann.py   4/4           2/2           1/1           7/7
bo       4/4           0/2           1/1           5/7
cy.py    2/4           0/2           0/1           2/7
dee.py   0/4 (4 held)  1/2 (1 held)  0/1 (1 held)  1/7 (6 held)
END
