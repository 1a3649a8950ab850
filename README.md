# Sprinkler run sequencer

A library that fits sprinkler runs into an overnight window, within the soak pauses and the flow limit of every pipe.
