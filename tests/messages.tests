import sectionrefs { LevelError, PathError, Span, TextError }

test "an error's message says where the problem is" {
  too_many = TextError { problem: :too_many_paths(3), span: Span { start: 2, end: 9 } }
  expect "{too_many}" == "bytes 2 to 9: this takes the list past max_paths, which is 3"
  expect "{PathError.no_such_part([4, 7])}" == "the path [4, 7] isn't in the table of contents"
  expect "{LevelError.shared_label("§")}" == `the label "§" names two levels`
}
