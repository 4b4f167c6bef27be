# Prints the squares of 3, 2 and 1, and rings the bell.
        set 3                 | V0
        set 1                 | V1
again:  multiply              | V0 keep, V0 keep, V2
        print                 | V2
        subtract              | V0, V1 keep, V0
        wind-if-nonzero again | V0 keep
        bell
