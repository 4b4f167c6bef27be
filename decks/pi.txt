# Works out pi to 17 places, as 2 + 2/3 + (2/3)(2/5) + (2/3)(2/5)(3/7) + ...
# Each term is cut short, so the sum comes out low by 44 in the last place.
        set 1                  | V1
        set 2                  | V2
        set 200000000000000000 | V10                  # the term, which is 2.0 at first
        set 1                  | V12                  # the ratio to the next term is V11 / V12
term:   add                    | V20, V10 keep, V20   # the sum
        add                    | V11, V1 keep, V11
        add                    | V12, V2 keep, V12
        multiply               | V10, V11 keep, V10
        divide                 | V10, V12 keep, V10
        wind-if-nonzero term   | V10 keep
        print 17               | V20
        bell
