// This has to stay outside the module's own tests. There, its claim makes each run evaluate those
// of `collect` too, which takes so many steps that most runs are made again with no claims at all.
import random
import ../stuck
import ./programs { Program, Step, shapes }

// Several collections in a row settle the whole heap, so the steps after them change something old.
test "every call leaves true what a collection relies on" (seed: u32) {
  var rng = random.new(seed), program = Program(each(shapes))
  for number in 0..160 {
    step: Step = if number % 20 < 4 { :collect(:keep_stuck) } else { program.random_step(edit rng) }
    _ = program.run(step)
    claim stuck.is_sound_to_collect(program.runtime)
  }
}
