stet 56 sha384:658c0ceddce032c2ec93ad0d6c2df790ca35b82e3f3ce2910de0543e517042ed50e513aa28f6096ac7d51be6bb79e9c1

// The sites that the page may load from or send to. It checks each address against this as it runs (stet doc NEEDS, Pages).
limits site
  may connect to self

  // What's shown before an accusation can't betray the answer, since that code can't ask for it.
  only site/src/moves, site/src/paint/unmasking, site/src/views/evidence, site/src/views/dot_plot may use site/src/rules/round.Round.stray
  only site/src/views/evidence, site/src/views/dot_plot may use site/src/rules/round.Round.profiles, site/src/rules/round.Round.findings

  // Nor can it draw a part of the reveal.
  only site/src/app may use site/src/views/evidence.Evidence
  only site/src/views/evidence may use site/src/views/dot_plot.DotPlot
  only site/src/views/stage may use site/src/paint/unmasking.paint

  // Nor can it measure a guest, except for the notebook's entries of those who have been tailed.
  only site/src/watching, site/src/views/evidence may use site/src/rules/notebook.entry
  only site/src/rules/notebook, site/src/rules/round may use site/src/rules/measures.measure, site/src/rules/measures.measure_everyone
  only site/src/rules/notebook, site/src/paint/unmasking may use site/src/rules/measures.stops

  // Nor can it ask which hunches are right, which only the verdict records.
  only site/src/moves may use site/src/rules/hunches.answers

  // The page begins a shift only by replacing the last, so that each has a serial of its own.
  only site/src/rules/saved may use site/src/rules/shift.Shift.new

  // Nothing changes the save but the player's moves and a link.
  only site/src/moves may use site/src/saving.make_move
  only site/src/links may use site/src/saving.change

ui site/
