
2200943627 1684 5 2 1333
