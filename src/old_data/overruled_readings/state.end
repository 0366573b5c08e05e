
1031852944 4582 16 2 2264
