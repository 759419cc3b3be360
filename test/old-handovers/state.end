
1735533921 26026 42 3 10799
