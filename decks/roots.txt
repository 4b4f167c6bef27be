# Prints the square roots of 1 to V0, to 9 places, by Newton's method. Each starts from the root
# before it. Set V0 by hand to 1 or more, as with --set V0=100.
        set 1                   | V1
        set 1000000000          | V2                     # 1.0
        set 500000000           | V3                     # 0.5
        set 1000000000          | V11                    # the guess
row:    add                     | V10, V2 keep, V10      # the number
        divide 9                | V10 keep, V11 keep, V12
        add                     | V11, V12, V12
        multiply 9              | V12, V3 keep, V12      # after one step, a guess is never too low
better: add                     | V12, V13, V11          # V13 is empty, so this moves it
        divide 9                | V10 keep, V11 keep, V12
        add                     | V11 keep, V12, V12
        multiply 9              | V12, V3 keep, V12
        subtract                | V12 keep, V11 keep, V13
        wind-if-negative better | V13
        print 9                 | V11 keep
        subtract                | V0, V1 keep, V0
        wind-if-nonzero row     | V0 keep
        bell
