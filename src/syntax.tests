fn contract() -> Scheme {
  Scheme([
    Level { style: :decimal, labels: ["Section", "§"] },
    Level { style: :decimal },
    Level { style: :lower_letter, notation: :parentheses, labels: ["para."] },
    Level { style: :lower_roman, notation: :parentheses },
  ])
}

// Each reading as its text, its first level and its numbers.
fn readings(text: Str) -> Text {
  items = scan_unlabeled_items(contract(), text) + scan_labeled_items(contract(), text)
  items.map(item => "{text[..item.size]} = {item.level}:{item.numbers}").join(" | ")
}

test readings {
  "4.2(a)(iv), 5"          => "4.2(a)(iv) = 0:[4, 2, 1, 4]"
  "4.2 (a) (iv)."          => "4.2 (a) (iv) = 0:[4, 2, 1, 4]"
  "2(b)–(c)"               => "2(b) = 1:[2, 2]"
  "7 and 8"                => "7 = 0:[7] | 7 = 1:[7]"
  "(i)"                    => "(i) = 2:[9] | (i) = 3:[1]"
  "§7"                     => "§7 = 0:[7]"
  "PARA i"                 => "PARA i = 2:[9]"
  "para. 4.2(a)"           => "para. 4.2(a) = 0:[4, 2, 1]"
  "Section 4.2, para. (a)" => "Section 4.2 = 0:[4, 2] | Section 4.2, para. (a) = 0:[4, 2, 1]"
  "Section 4, Section 5"   => "Section 4 = 0:[4]"
}

test "markers that don't follow the levels have no reading" {
  text = each("", "4(iv)", "4.2.1", "4.2(a", "(A)", "a", "4 5", "para. 4.2", "§ (a)", "Section")
  expect readings(text) == ""
}

test "a conjunction may follow a comma or a semicolon" {
  expect scan_link(" , and 7") == (:comma, "7")
  expect scan_link("; or\u{a0}7") == (:semicolon, "7")
  expect scan_link(" to and 7") == (:range, "and 7")
}

test unreadable_size {
  ""                     => 0
  ", 5"                  => 0
  "4.2 of the Act and 5" => 14
  "stand  "              => 5
}
