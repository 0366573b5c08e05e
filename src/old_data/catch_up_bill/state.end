
1664662470 4843 17 2 2448
