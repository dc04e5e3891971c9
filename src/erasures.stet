part of game
