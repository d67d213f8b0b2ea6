
1449570999 7875 13 2 3563
