// Passes weight through a player's block building, and brings down what can't hold.
