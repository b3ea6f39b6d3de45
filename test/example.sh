#!/bin/sh
# Grades the example class with the built program, $PROGRAM. It runs in an empty folder.
set -eux
example=$(dirname "$0")/../examples/tip

"$PROGRAM" "$example/exercise.json" "$example/class" reports > printed
diff - printed <<'END'
student  arithmetic    bad answers   end of input  total
ann.py   4/4           2/2           1/1           7/7
bo       4/4           0/2           1/1           5/7
cy.py    2/4           0/2           0/1           2/7
dee.py   0/4 (4 held)  1/2 (1 held)  0/1 (1 held)  1/7 (6 held)
END

diff - reports/review.txt <<'END'
dee.py: the prompt "How much tip on the bill?" fits bill and percent equally well
  in: round numbers; cents; nobody to pay; input ends early
END
grep -q '^cy.py,arithmetic,2,2,0' reports/marks.csv
grep -q 'WRONG: tip should be 8.55, not 8$' reports/students/cy.py.txt

# The teacher rules on the prompt, and grades again.
ruling='"rulings": [{ "prompt": "How much tip on the bill?", "value": "percent" }],'
sed "s/\"cases\"/$ruling &/" "$example/exercise.json" > ruled.json
"$PROGRAM" ruled.json "$example/class" reports > printed
grep -q '^dee.py .* 7/7$' printed
grep -qx 'Nothing is held.' reports/review.txt
