// Presents an ordered list of rules as a two-way grid, and turns edits of its cells back into
// rules.

pub module

part adjust, agreement, axes, blocks, cells, chart, clear, copies, cuts, fields, grid, headings
part labels, paint, problems, revisions, rules, schema, wording
part proofs/agreement, proofs/copies, proofs/layouts, proofs/revisions, proofs/spaces
part proofs/wording

import json
import unicode
import ./core/carving { carve }
import ./core/joining { includes_one_of, joined_along }
import ./core/search { find_uncovered, has_uncovered, is_covered, overlapping }
import ./core/space { Limit, Region, Space, count_holding, differ_only_in, in_any }
import ./core/value_set { ValueSet, is_rising }

// The numbers from low to high, including both.
pub type Span = value_set.Span
