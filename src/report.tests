test "the slots that ran out most often come first, and those that never did are left out" {
  expect show_dead_ends(grid.parse("A.\n.B"), [1, 0, 3, 1]) == """

    No possible words that agree with the other entries:
      2 down: .B (3 dead ends)
      1 across: A. (1 dead end)
      3 across: .B (1 dead end)

    """
}
