# The winding card should say -4 -8. It takes the variable chain back one card too few.
        set 3                 | V0
        set 1                 | V1
        multiply              | V0 keep, V0 keep, V2
        print                 | V2
        subtract              | V0, V1 keep, V0
        wind-if-nonzero -4 -7 | V0 keep
        bell
