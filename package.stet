stet 55 sha384:26ddffcae810c9e652173bd82c143449b901fbec22662ef3d37be99e9c436ea6b13803723d2f2c6d0cbd96cded67af8a

// All that this program may access. If its code needs more, stet check says what to add.
limits src/main.stet
  may run nothing
  // The seed and a disk's number are enough to set it again, so only the game's state may do that.
  only src/app may use src/surveyor.compose, src/search.Search.probe
  // A new game starts only from the command line, or at the end of a season.
  only src/main, src/app may use src/app.App.new
