
3636398550 4861 17 2 2449
