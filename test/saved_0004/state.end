
3349897291 4674 9 2 2794
