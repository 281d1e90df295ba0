import rulegrid { Problem }

fn message(problem: Problem) -> Text { "{problem}" }

test message {
  :repeated_field("kg")           => `the field "kg" is listed twice`
  :repeated_choice("zone", "EU")  => `the field "zone" lists "EU" twice`
  :no_values("kg")                => `the field "kg" has no possible values`
  :unknown_choice("zone", "moon") => `the field "zone" has no choice called "moon"`
  :wrong_kind("kg")               => `the field "kg" was given a number for a choice, or the reverse`
  :backward_range("kg")           => `a range of the field "kg" ends before it starts`
  :missing_value("kg")            => `the input has no value for the field "kg"`
  :out_of_range("kg", 31)         => `31 is outside the range of the field "kg"`
  :nothing_to_show                => "no input meets all of the fixed conditions"
  :outside_grid                   => "the block has no cells, or goes outside the grid"
}
