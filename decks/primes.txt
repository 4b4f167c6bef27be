# Counts the primes below V0 by trial division, and prints the count and then the last of them.
# Set V0 by hand to 3 or more, as with --set V0=1000.
        set 1                  | V1
        set 2                  | V2
        set 1                  | V3                    # the candidate
        set 1                  | V10                   # the count
        set 2                  | V11                   # the last prime
next:   add                    | V3, V2 keep, V3
        subtract               | V3 keep, V0 keep, V5
        wind-if-negative start | V5
        wind done
start:  set 1                  | V4                    # the divisor
try:    add                    | V4, V2 keep, V4
        multiply               | V4 keep, V4 keep, V5
        subtract               | V3 keep, V5, V5
        wind-if-negative prime | V5
        remainder              | V3 keep, V4 keep, V5
        wind-if-nonzero try    | V5
        wind next
prime:  add                    | V10, V1 keep, V10
        add                    | V3 keep, V5, V11      # V5 is empty, so this makes a copy
        wind next
done:   print                  | V10
        print                  | V11
        bell
