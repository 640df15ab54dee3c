
1254074854 1909 7 2 1650
