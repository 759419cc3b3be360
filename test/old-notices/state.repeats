t>È©‘Sü¢ƒF÷€s˜ !»\B°¹D‰Ì-dºM