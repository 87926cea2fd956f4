import ./examples { small_layout }

test "the map shows each plot's variety and block, and why any other ground isn't sown" {
  expect draw(small_layout()) == """
    FIELD MAP, layout {naming.layout_code(small_layout())}

         column
    row  1  2  3  4  5
         W1---    W1 W2
      1  2  1* x  3  4
                  W2
      2  o  o  o  1* .

      3  ~  ~  ~  ~  ~

      4  ~  ~  ~  ~  ~
         D1--- D2------
      5  1* 4  3  2  1*

    Each plot shows its variety's number, under the name of its block.
    W watered   D dry   * reference   ~ buffer   x unusable   o spare   . outside the zones

    1*  v1  2  v2  3  v3  4  v4

    """
}
