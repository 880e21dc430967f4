// What was said around each action, which a line of its own in a follow-up no longer has.
import ./clauses
import ./minutes { Minutes }
import ./promises { Promise }
import ./sentences

// `promises` are all those of the action's sentence, even any that are cancelled, and its own is at
// `place`.
pub data Scene { promises: Frozen<List<Promise>>, place: Size }

// There's one for each action.
pub fn of(read: Minutes) -> List<Scene> {
  var scenes = List<Scene>()
  for sentence in sentences.split(read.notes) {
    verdicts = promises.judge(sentence.words, clauses.find(sentence.words, read.roster))
    made = Frozen.of(verdicts.filter_map(it => if it is :promise(promise) {
      some(promise)
    } else {
      none
    }))

    for place, promise in made {
      while read.actions.get(scenes.size)?.promise == promise {
        scenes.push(Scene { promises: made, place })
      }
    }
  }

  scenes
}
