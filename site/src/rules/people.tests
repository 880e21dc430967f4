fn roster() -> Roster {
  Roster(["Zoë O'Neil", "Sam Okafor", "Sam Smith", "Dr. Lee", "Jo", "Jo Park"], "")
}

fn identify(name: Str) -> Who { roster().identify(Name { keys: keys_of(name) }) }

test "any part of a name will do, in any case and without its accents" {
  expect identify(each("Zoë", "zoe", "O’Neil", "ZOE O'NEIL", "Ms. O'Neil")) == :attendee(0)
  expect identify(each("Lee", "Dr. Lee")) == :attendee(3)
}

test "a name that fits two attendees belongs to neither" {
  expect identify("Sam") == :ambiguous([1, 2])
  expect identify("Jo") == :ambiguous([4, 5])
}

test "an initial tells two people apart" {
  expect identify("Sam O.") == :attendee(1)
  expect identify("Sam S") == :attendee(2)
}

test "half of a name isn't enough if the other half is wrong" {
  expect identify(each("Sam Jones", "Sam Sam Sam", "Ada Okafor", "Mrs. Lee", "S", "Sa", ""))
    == :stranger
}

test "each attendee has a wording of their own" {
  expect List.filled_by(6, seat => roster().wording(seat))
    == ["Zoë", "Sam Okafor", "Sam Smith", "Dr Lee", "[Jo]", "Jo Park"]
  expect roster().identify(Name { keys: ["jo"], is_exact: true }) == :attendee(4)
}

test "initials are the first letters of the first and last names" {
  (name, initials) = each(
    ("Dana Whitfield", "DW"),
    ("Mary-Jane Ng", "MN"),
    ("Dr Ana van Berg", "AB"),
    ("Prof. Dr. Ana Berg", "AB"),
    ("Professor Zoë O'Neil", "ZO"),
    ("émile zola", "ÉZ"),
    ("Tom Becker, Jr.", "TB"),
    ("Robert (Bob) Lee (Acme)", "RL"),
  )
  expect initials_of(name) == initials
}

test "someone who's listed by one name has no initials" {
  expect initials_of(each("Kofi", "Mary-Jane", "Dr. Lee", "Sam (Finance)", "Guest 2", "李 明", ""))
    is none
}

test "a letter that comes first is only an initial before a last name" {
  guests = Roster(["Dr Ana van Berg", "Mary Jane Ng", "Tom Becker (Acme)"], "")
  expect guests.identify(Name {
    keys: keys_of(each("A. van Berg", "A. Berg", "M Ng", "T. Becker")),
  }) is :attendee(_)

  expect guests.identify(Name { keys: keys_of(each("B. Ana", "D. Ana", "M. Jane", "A. Becker")) })
    is :stranger
}
