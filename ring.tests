// Whether the center of three rows of three can become a `b`.
fn can_become_b(top: Str, middle: Str, bottom: Str) -> Bool {
  ring: Ring = [top[1], top[2], middle[2], bottom[2], bottom[1], bottom[0], middle[0], top[0]]
  keeps_layout(ring, middle[1], Int('b'))
}

test "a border can move" {
  expect can_become_b("bbb", "aaa", "aaa")
  expect can_become_b("bbb", "baa", "baa")
  expect can_become_b("bbb", "bab", "bab")
  expect can_become_b("aba", "aaa", "aaa")
}

test "the point where three regions meet can move" {
  expect can_become_b("bbc", "aac", "aac")
  expect can_become_b("cbb", "caa", "caa")
}

test "an island's last cell stays" { expect not can_become_b("bbb", "bab", "bbb") }

test "no new island appears" {
  expect not can_become_b("aaa", "aaa", "aaa")
  expect not can_become_b("baa", "aaa", "aaa")
}

test "a narrow connection isn't cut" { expect not can_become_b("bbb", "aaa", "ccc") }

test "two regions aren't joined" { expect not can_become_b("bbb", "aac", "bbb") }

test "a label's contact with itself at a corner is neither made nor broken" {
  expect not can_become_b("bbb", "aac", "aab")
  expect not can_become_b("abb", "cab", "caa")
}

test "a border with a third region isn't closed" { expect not can_become_b("bcd", "bad", "bad") }
