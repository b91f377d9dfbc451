stet 55 sha384:26ddffcae810c9e652173bd82c143449b901fbec22662ef3d37be99e9c436ea6b13803723d2f2c6d0cbd96cded67af8a

// All that this program may access. If its code needs more, stet check says what to add.
limits src/main.stet
  may read args
  may edit $1  // Only the output folder, since a program that could be edited isn't started.
  may run $--processor *

  // The learner can't name the built-in processor, or take a step that goes unrecorded.
  only src/main may use src/wren.stet
  only src/attached may use programs
  only src/processor may use src/processor.Processor.step
  only src/learner may use src/processor.step
  only src/processor may use src/processor.Processor.finish
  only src/main may use src/processor.finish
