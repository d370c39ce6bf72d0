
3916563779 2029 6 2 1394
