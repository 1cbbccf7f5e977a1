# Ancient Game Playtest Diary

An HTTP service that books volunteers to try rival reconstructions of an ancient board game.
