
1599941499 4401 14 2 2265
