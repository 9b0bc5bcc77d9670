import ./sketch { site_of }

test "the map has a mark for each change, and numbers rows as the first survey does" {
  site = site_of(["1AA.A?A.2", "BBBBBBBBB/1A.AB.?.2"])
  expect change_map(site.frame, site.layers[0], site.layers[1]) == "0  ?????????\n1  1A-+*??.2\n"
}
