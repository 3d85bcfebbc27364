bolts 24             # numbered 1 to 24, with 24 next to 1
forbid 3 in 7        # no three weak among any seven neighbors
forbid 2 in 2        # and no two side by side
chance 2%            # each bolt's chance of being weak
chance 1/10 at 23-2  # these four are corroded
weak 4               # what inspections have found
sound 5 12-15
