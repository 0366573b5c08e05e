
2366108300 4759 16 2 2448
