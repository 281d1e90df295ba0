part of rulegrid

// Why a call was refused. The first Text in each case is a field's name.
pub type Problem =
  | repeated_field(Text)
  | repeated_choice(Text, Text)
  | no_values(Text)
  | unknown_field(Text)
  | unknown_choice(Text, Text)
  | wrong_kind(Text)
  | backward_range(Text)
  | missing_value(Text)
  | out_of_range(Text, Int)
  | nothing_to_show
  | outside_grid
  | in_rule(Int, Problem)

Problem is Shown {
  fn text(self) -> Text {
    match self {
      :repeated_field(field) => "the field \"{field}\" is listed twice"
      :repeated_choice(field, choice) => "the field \"{field}\" lists \"{choice}\" twice"
      :no_values(field) => "the field \"{field}\" has no possible values"
      :unknown_field(field) => "there's no field called \"{field}\""
      :unknown_choice(field, choice) => "the field \"{field}\" has no choice called \"{choice}\""
      :wrong_kind(field) => "the field \"{field}\" was given a number for a choice, or the reverse"
      :backward_range(field) => "a range of the field \"{field}\" ends before it starts"
      :missing_value(field) => "the input has no value for the field \"{field}\""
      :out_of_range(field, number) => "{number} is outside the range of the field \"{field}\""
      :nothing_to_show => "no input meets all of the fixed conditions"
      :outside_grid => "the block has no cells, or goes outside the grid"
      :in_rule(at, problem) => "in the rule at position {at}, {problem}"
    }
  }
}
