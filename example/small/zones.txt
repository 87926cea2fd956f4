A A . A
B B B B
B B B B
P P P P
P P P P
Q Q Q .
