// The learner's practice, which is saved in the browser after every step and shared by its tabs. So
// neither a reload nor a second tab can make a revealed wall new again.
import storage
import ./rules/practice { Practice, Step }
import ./rules/wall { PatchIndex }

var first_practice = Practice(new_seed())

live saved = storage.slot("practice", @first_practice)

pub live current = @saved.value

fn new_seed() -> Int { Random.below(1_000_000_000) }

pub fn apply(step: Step) { @saved.change(it => it.apply(step)) }

pub fn move_lift(patches: Int) {
  apply(:go_to(PatchIndex.of(@current.patch + patches) else return))
}

pub fn next_wall() { apply(:next_wall(new_seed())) }

pub fn start_over() { @saved.set(Practice(new_seed())) }
