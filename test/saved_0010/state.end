
3544343088 7690 8 3 6881

