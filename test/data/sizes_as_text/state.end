
1030919941 9284 23 2 5173
