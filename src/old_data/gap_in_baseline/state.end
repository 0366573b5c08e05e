
1979890238 5139 20 2 2448
