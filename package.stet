stet 56 sha384:658c0ceddce032c2ec93ad0d6c2df790ca35b82e3f3ce2910de0543e517042ed50e513aa28f6096ac7d51be6bb79e9c1

// The sites that the page may load from or send to. It checks each address against this as it runs (stet doc NEEDS, Pages).
limits site
  may connect to self

  // No view can peek at an open case's family. It can't make one, nor draw the same random numbers.
  only site/src/casebook may use site/src/rules/family.generate
  only site/src/rules/family, site/src/story/cast may use random
  only site/src/casebook, site/src/rules/ may use site/src/rules/family.stet except site/src/rules/family.robots, site/src/rules/family.Family.generation

  // Nor can it try a move on a copy of the game or of the save, to see what would happen.
  only site/src/casebook, site/src/rules/save may use site/src/rules/game.stet except site/src/rules/game.Game.allowance, site/src/rules/game.Game.can_inspect, site/src/rules/game.Game.history, site/src/rules/game.Game.inspections_left
  only site/src/casebook may use site/src/rules/save.Save.is_practice, site/src/rules/save.Save.is_unread, site/src/rules/save.Save.moves, site/src/rules/save.Save.stars
  only site/src/saving may use site/src/rules/save.stet except site/src/rules/save.Save.is_practice, site/src/rules/save.Save.is_unread, site/src/rules/save.Save.moves, site/src/rules/save.Save.stars

  // Nor can it play in a case that isn't open, or get hold of the save.
  only site/src/casebook may use site/src/saving.make
  only site/src/address, site/src/casebook may use site/src/saving.current

ui site/
