// Finds the minimum time that a passenger needs to connect between two flights.
