# Battery Cycle Bookkeeper

A TCP server that divides battery tests into cycles. So far it keeps each cell's setup.
