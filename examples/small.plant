unit t/h
machines screen baler

stream feed     outside -> screen
stream fiber    screen  -> baler
stream residue  screen  -> outside
stream bales    baler   -> outside

weigh feed     total  20.0 +- 0.3  scale infeed-belt
weigh fiber    total  18.9 +- 0.2  scale fiber-belt
weigh residue  total   5.1 +- 0.2  scale residue-belt
weigh bales    total  15.1 +- 0.2  scale floor-scale
