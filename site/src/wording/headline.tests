expect who(["Ana", "Ben", "Cleo"], [0, 2]) == "At risk: Ana and Cleo"
expect who(["Ana", "Ben", "Cleo"], [0, 1, 2]) == "Could be anyone"
