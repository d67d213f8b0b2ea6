
3710004756 6098 7 2 3249
