# Totals an invoice of three lines. One run of operation cards serves all three, since the branch
# winds the operation chain back and lets the variable chain go on to other columns.
        set 12                  | V10     # a dozen gear wheels
        set 250                 | V11     # at 2.50
        set 3                   | V20     # three cranks
        set 1175                | V21     # at 11.75
        set 40                  | V30     # forty rivets
        set 5                   | V31     # at 0.05
line:   multiply                | V10, V11, V1
        add                     | V0, V1, V0
        wind-if-nonzero line +0 | V20 keep
                                | first V20, second V21, result V1
                                | first V0, second V1, result V0
                                | test V30 keep
                                | first V30, second V31, result V1
                                | first V0, second V1, result V0
                                | test V40 keep
        print 2                 | V0
