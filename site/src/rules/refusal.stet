// Why an edit can't be made, or an outline can't be opened.
pub table Refusal | reason: Str {
  missing         | "That entry is no longer in the outline."
  is_the_chest    | "The chest itself has to stay at the top."
  not_a_table     | "Only a table can hold other entries."
  not_an_item     | "Only an item can have a guarantee."
  bad_guarantee   | "Each guarantee has to be for an item in the outline."
  inside_itself   | "A table can't go inside itself."
  too_many        | "An outline can have up to 150 entries."
  too_deep        | "Entries can be nested up to 8 levels deep."
  too_many_draws  | "That's too many draws to work out exactly. With each entry counted once for every draw that could reach it, a chest can have up to 2,000."
}
