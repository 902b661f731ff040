
4076349122 19496 54 2 5073
