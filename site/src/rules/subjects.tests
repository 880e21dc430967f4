import ./helpers { dana, rows, sam_lindqvist, sam_okafor, will, will_and_sams }
import ./sentences

fn namings(text: Str) -> List<Naming> {
  subject =
    subject_at(sentences.split(text, will_and_sams)[0].words, 0, will_and_sams) else return []
  subject.mentions.map(mention => mention.naming)
}

test "an attendee is found however they're written" {
  expect namings(
    each(
      "Dana will",
      "dana will",
      "@Dana will",
      "Dana Whitfield will",
      "D. Whitfield will",
      "[Dana Whitfield] will",
    )
  ) == [:outright(:attendee(dana))]
}

test "a longer name, or a team, isn't the attendee whose name is in it" {
  expect namings(
    each("Dana Smith will", "Tom Okafor will", "Dana's team will", "The design team will")
  ) == [:outright(:stranger)]
}

test "Will is only sometimes a name" {
  expect namings("Will will go") == [:outright(:attendee(will))]
  expect namings(each("will go", "Will need to check")) == []
}

test "several people can share a sentence" {
  expect namings("Dana, Sam, and I will")
    == [:outright(:attendee(dana)), :outright(:ambiguous([sam_okafor, sam_lindqvist])), :i]
  expect namings(each("Dana, Priya will", "Dana, and Priya will")) == [:outright(:attendee(dana))]
  expect subject_at(words.split("Dana or Priya"), 0, will_and_sams)?.is_choice == true
}

test "one person's team isn't another's" {
  teams =
    Roster(["Dana's team", "Tom's team", "Design team"][..each(1..=3)].map(name => Text(name)), "")
  (name, who) = each(("Dana's team", Who.attendee(0)), ("Priya's team", Who.stranger))
  expect mention_at(words.split(name), 0, teams)?.naming == :outright(who)
}

test "a list of owners has all of its names, and nothing else" {
  expect rows("Dana, Priya, Tom to sign.") == ["Dana and Priya and Tom|Sign|No deadline"]
  expect rows("Meanwhile, Dana and Priya will sign.") == ["Dana and Priya|Sign|No deadline"]
}

test "everyone in a list owns its action, however the list is joined or led up to" {
  names: List<Text> = ["Dana", "Priya", "Tom", "Alex"]
  listed = names[..each(2..=4)]
  label = each("", "- ", "Action: ")
  owned = "{listed.join(" and ")}|Sign the lease|No deadline"
  for joint in [", ", " and ", " & ", " + ", "/"] {
    expect rows("{label}{listed.join(joint)} to sign the lease") == [owned]
  }

  for opening in ["Meanwhile,", "Next,", "OK,", "Also,", "Lastly,", "As Noor asked,"] {
    expect rows("{opening} {listed.join(" and ")} will sign the lease") == [owned]
  }

  expect rows("{each("Thanks Alex,", "Budget,")} Dana to sign") == ["Dana|Sign|No deadline"]
}
