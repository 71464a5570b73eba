import ../rules/troubles { Trouble }

test "every cure has one place for the thing" {
  expect cure(each(Trouble.all)).bytes.count(byte => byte == '*') == 1
}
