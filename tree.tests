test "a subtree has its root's descendants, and nobody else" {
  var tree = Tree.new()
  app = tree.add("app", none)
  left = tree.add("left", app)
  right = tree.add("right", app)
  tab = tree.add("tab", left)
  _ = tree.add("another app", none)
  expect tree.subtree(app) == Set.of([app, left, right, tab])
  expect tree.subtree(left) == Set.of([left, tab])
  expect tree.subtree(right) == Set.of([right])
}

test "a removed participant isn't mistaken for a later one, and can't be a parent" {
  var tree = Tree.new()
  first = tree.add("tab", none)
  tree.remove(tree.subtree(first))
  second = tree.add("tab", none)
  expect tree.name(first) is none and tree.name(second) == "tab"
  expect tree.add("panel", first) fails Gone { participant: first }
}
