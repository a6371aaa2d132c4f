expect ["12", " 12 ", "١٢", "１２"].all(typed => whole_number(typed) == 12)
expect ["2.5", "2,5", "", "ten", "1 2"].all(typed => whole_number(typed) is none)
