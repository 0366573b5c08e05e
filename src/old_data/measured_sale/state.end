
1923727832 4642 18 2 2124
