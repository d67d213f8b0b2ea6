
3844832388 3872 7 2 2456
