import ./examples { small_layout }

test "the report counts what the layout has" {
  wishes = Wishes { block_size: 3, replicates: 2, references_per_block: 1 }
  expect write(small_layout(), wishes, 7) == """
    BALANCE REPORT, layout {naming.layout_code(small_layout())}

    Random seed 7, seeds per plot 1, buffer 1
    Asked for: block size 3, replicates 2, references per block 1
    Varieties included: 4 of 5

                                          watered    dry
    Plots sown                                  5      5
    Spare plots                                 3      0
    Buffer plots                                5      5
    Blocks                                      2      2
      of 2 plots                                1      1
      of 3 plots                                1      1
      with 1 reference                          2      2
    Most links needed to join two blocks        1      1
    Varieties other than references             3      3
      with 1 plot                               3      3
    Pairs of varieties                          6      6
      sharing no block                          2      2
      sharing 1 block                           4      4
    Efficiency factor (at most 1)           0.682  0.682

    Pairs sharing a block under both treatments: 4

    Plots and seed of each variety
    no.  variety  watered  dry  seeds  sown  left
    1*   v1             2    2      9     4     5
    2    v2             1    1      2     2     0
    3    v3             1    1      3     2     1
    4    v4             1    1      2     2     0
    5    v5             0    0      1     0     1  left out: too little seed for two plots

    """
}
