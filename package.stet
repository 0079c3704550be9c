stet 56 sha384:658c0ceddce032c2ec93ad0d6c2df790ca35b82e3f3ce2910de0543e517042ed50e513aa28f6096ac7d51be6bb79e9c1

// The sites that the page may load from or send to. It checks each address against this as it runs (stet doc NEEDS, Pages).
limits site
  may connect to self

  // These are the ways to get a chain, or to try moves on one. Each is kept to the one module that
  // needs it, and twins.tests checks that those don't peek.
  only site/src/rules/journal may use site/src/rules/puzzle.Puzzle.chain
  only site/src/views/gallery may use site/src/rules/journal.Monument.arch
  only site/src/state/progress may use site/src/rules/journal.Journal.build
  only site/src/state/progress may use site/src/rules/journal.Journal.add_late_seal
  only site/src/rules/puzzle may use site/src/rules/chain.Chain.hang
  only site/src/rules/puzzle may use site/src/rules/game.Game.new, site/src/rules/game.Game.play
  only site/src/state/play may use site/src/rules/puzzle.Puzzle.start
  only site/src/state/play may use site/src/rules/game.Game.replay
  only site/src/state/play may use site/src/state/progress.save_monument

  // Any function of game.stet can see the chain, so one that isn't listed here is closed to all.
  only site/src/rules/game may use site/src/rules/game.stet except site/src/rules/game.Game.new, site/src/rules/game.Game.play, site/src/rules/game.Game.replay, site/src/rules/game.Game.revealed, site/src/rules/game.Game.cost, site/src/rules/game.Game.stars, site/src/rules/game.Game.verdict, site/src/rules/game.Game.has_seal

  // Making a move drops a half-ruled line, so no other module may save one.
  only site/src/state/moves may use site/src/state/progress.save_move

ui site/
