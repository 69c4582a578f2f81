
1402194589 7712 19 2 4466
