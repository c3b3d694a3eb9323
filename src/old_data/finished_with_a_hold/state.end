
2561889669 28125 47 2 4653
