
2453522192 4498 15 2 2265
