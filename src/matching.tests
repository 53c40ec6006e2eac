// Makes a key of each letter.
fn keys(hosts: Str) -> List<Labels> {
  hosts.char_list().map(host => Labels.of(Map.of_pairs([("host", "{host}")])))
}

test "one series may match several on either side, or none" {
  matches = match_up(keys("abbcxx"), keys("ccbayy"))
  expect matches.map(found => "{found.left}{found.right}") == ["[0][3]", "[1, 2][2]", "[3][0, 1]"]
}

test "several against several is a clash" {
  _ = match_up(keys("abb"), keys("babb")) catch clash {
    expect clash.found == Match { key: keys("b")[0], left: [1, 2], right: [0, 2, 3] }
    return
  }

  expect false
}
