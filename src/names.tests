test "names are paired in any order, and those that are left keep their own lists' orders" {
  expect match_names(["z", "b", "y", "a"], ["a", "x", "b", "w"])
    == Matching { partners: [none, 2, none, 0], only_wanted: ["z", "y"], only_offered: ["x", "w"] }
}

test "of several names that are there twice, the refusal is for the first that's seen again" {
  expect check_unique(["a", "b", "b", "a"]) fails RepeatedName { name: "b" }
}
