// What was said around each action, which a line of its own in a follow-up no longer has.
import ./clauses
import ./minutes { Minutes }
import ./owners { Context }
import ./promises { Promise }
import ./sentences
import ./speakers
import ./vocabulary { conjunctions }
import ./words { Word }

// `promises` are all those of the action's sentence, even any that are cancelled, and its own is at
// `place`. The `context` is as that sentence began. The `label` is the last one before its
// subject, on its line.
pub data Scene { promises: Frozen<List<Promise>>, place: Size, context: Context, label: List<Word> }

pub fn Scene.sentence(self) -> [Word] { @promises[@place].sentence }

// There's one for each action.
pub fn of(read: Minutes) -> List<Scene> {
  var scenes = List<Scene>(), context = Context(), label = List<Word>()
  for sentence in sentences.split(read.notes, read.roster) {
    context.enter(sentence)
    if sentence.begins_line { label = [] }
    made = promises_in(sentence.words, read)
    for place, promise in made {
      before = sentence.words[..promise.clause.subject.start]
      while read.actions.get(scenes.size)?.promise == promise {
        scenes.push(Scene {
          promises: made,
          place,
          context: copy context,
          label: label_in(before, read) else copy label,
        })
      }
    }

    context.leave(sentence, read.roster)
    if label_in(sentence.words, read) is some(newer) { label = newer }
  }

  scenes
}

fn promises_in(sentence: [Word], read: Minutes) -> Frozen<List<Promise>> {
  proved require words.are_in_order(sentence)

  verdicts = promises.judge(sentence, clauses.find(sentence, read.roster))
  Frozen.of(verdicts.filter_map(it => if it is :promise(promise) { some(promise) } else { none }))
}

fn label_in(said: [Word], read: Minutes) -> List<Word>? {
  (_, label) = speakers.with_label(said, none, read.roster)

  // In "Dana will pay, and Noor: I'll call", the label doesn't reach back over Dana's promise.
  has_promise = not clauses.find(label, read.roster).is_empty()
  joint = label.find_last_where(word => word.key == "," or conjunctions.has(word.key))
  own = label[if has_promise and joint is some(at) { at + 1 } else { 0 }..]
  if own.is_empty() { none } else { copy own }
}
