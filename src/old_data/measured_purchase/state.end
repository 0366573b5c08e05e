
4285360123 4495 15 2 2265
