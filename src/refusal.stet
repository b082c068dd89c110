// The reasons for refusing a command, as a player is told them.

pub table Refusal | message: Str {
  unknown_command | "that isn't a command, so try `help`"
  too_long        | "that is far too long to be a command"
  not_ascii       | "the stone takes only plain ASCII letters, digits and punctuation"
  bad_name        | "a name is 1 to 16 letters or digits"
  name_taken      | "someone here has that name"
  already_joined  | "you have already joined"
  not_joined      | "`join NAME` first"
  bad_line        | "a line is 1 to 60 characters"
  no_preview      | "give a line, or `preview` one first"
  too_fast        | "the chisel needs a rest, so wait a second"
  no_room         | "the wall has no room for a preview, but you may still `write`"
  bad_number      | "that needs a whole number"
  no_such_stanza  | "the poem has no such stanza"
}
