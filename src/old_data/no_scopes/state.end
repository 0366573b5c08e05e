
1521729579 5062 18 2 2310
