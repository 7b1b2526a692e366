
3367333183 14236 22 2 6198
