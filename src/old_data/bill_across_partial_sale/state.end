
3781727813 5047 19 2 2449
