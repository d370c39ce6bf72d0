
294364364 1651 5 2 1511
