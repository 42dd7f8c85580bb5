# apportion
A Stet package that pushes stacked, overlapping discounts and charges down to single units, so that
any portion of an order can later be split off with exactly its own share.
