
1910297853 4545 17 2 2124
