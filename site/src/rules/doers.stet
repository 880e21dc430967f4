// Tells the Dana of "after Dana sends the budget", who goes with that task when it changes hands,
// from the Dana of "once Dana approves the budget", who doesn't.
import ./actions { Action }
import ./cues
import ./links { stem }
import ./people { Roster }
import ./subjects { Mention }
import ./vocabulary { determiners, is_gerund, is_helper, is_joint, work_verbs }
import ./words { Word, key_at, past, span_of }

// Whoever is mentioned in the deadline of `link` as doing the task of `base`.
pub fn in_link(link: Action, base: Action, roster: Roster) -> List<Mention> {
  :named_action(reference) = (link.task.deadline else return []).anchor else return []
  said = link.promise.sentence[..link.promise.clause.end]
  start = said.partition_point(word => word.span.start < reference[0].span.start)
  title = words.split(base.title)
  subjects.mentions_in(said, roster).filter(mention => {
    if not span_of(reference).covers(mention.span) { return false }
    match key_at(said, mention.start - 1) {
      key if determiners.has(key) => false
      _ if key_at(said, mention.end) == "'s" =>
        has_task(said[mention.end - 1], said[mention.end + 1..start + reference.size], title)
      "from" if mention.start > start => true
      "by" => said[start..mention.start].any(word => is_verb_of(word, title))

      // The link's own words stop at the "and" of "after Dana and Tom approve it".
      else => mention.start == start
        and does_task(said[subjects.subject_at(said, start, roster)?.end else mention.end..], title)
    }
  })
}

// As in "Dana's budget", "Dana's budget is approved" or "Dana's done". But "Dana's lawyer signs" is
// the lawyer's doing, and a task to "print Dana's report" keeps its words.
fn has_task(name: Word, owned: [Word], title: [Word]) -> Bool {
  if title.any(word => word.key == name.key.lower_ascii()) { return false }
  things = owned[..owned.find_where(is_helper) else owned.size]
  things.any(word => is_in(word, title) or finishes(word))
    and things.all(word => is_in(word, title) or not links.is_telling(word))
}

// Whether these words after a name say that it does the task. They're none in "present after Dana".
fn does_task(rest: [Word], title: [Word]) -> Bool {
  first = rest.first() else return true
  if first.is_mark or is_joint(first) { return true }
  helper = cues.past_asides(rest, 0)
  place = cues.past_asides(rest, past(rest, helper, ["has", "have", "is", "are"]))
  verb = rest.get(place) else return false

  // "Dana is paid" isn't Dana paying.
  is_passive = key_at(rest, helper) is "is" | "are" and not is_gerund(verb)
  (finishes(verb) or (is_verb_of(verb, title) and not is_passive))
    and not does_more(rest[place..], title)
}

// As in "finishes reviewing it" or "sends it and approves it".
fn does_more(deed: [Word], title: [Word]) -> Bool {
  for at, word in deed {
    if word.is_mark { break }
    is_verb = (at == 1 and is_gerund(word))
      or (key_at(deed, at - 1) is "and" | "or" and (word.key.ends_with("s") or is_helper(word)))
    if is_verb and not is_in(word, title) { return true }
  }

  false
}

fn finishes(word: Word) -> Bool {
  word.key is "done" | "does" or word.key.starts_with("finish") or word.key.starts_with("complet")
}

fn is_in(word: Word, title: [Word]) -> Bool { title.any(it => stem(it.key) == stem(word.key)) }

// "Draft the plan and share it" has two verbs, and "Ask Tom to sign" has one.
fn is_verb_of(word: Word, title: [Word]) -> Bool {
  for at, it in title {
    is_verb = at == 0 or (is_joint(title[at - 1]) and work_verbs.has(it.key))
    if is_verb and stem(it.key) == stem(word.key) { return true }
  }

  false
}
