
3002858246 4584 16 2 2265
