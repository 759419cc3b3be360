// These tests break each rule in `State.rules` on purpose. The routes never do, so nothing else
// would notice if a rule were weakened or removed.

fn project_of(teacher_id: Str) -> Project {
  Project(teacher_id, "Mazes", "Sam", Set.of([:animals]))
}

// Returns whether the rules let `user_id` make this edit. Beforehand, Ann has the project "p",
// and Rae sits on the animal-care board.
fn is_allowed(user_id: Str, make_edit: fn(edit State), role: Int = 0) -> Bool {
  var before = State {}
  before.projects.put("p", project_of("ann"))
  before.seat(:animal_care, "rae")
  var after = copy before, tx = saved_state.fake_tx(user_id, Moment.epoch(), role)
  make_edit(edit after)
  saved_state.run_rules(before, after, edit tx)
  tx.broken_rule is none
}

test "only its teacher adds, changes or removes a project" {
  user = each("ann", "bo")
  unflagged = Project("ann", "Mazes", "Sam", Set())
  expect is_allowed(user, state => state.projects.put("q", project_of("ann"))) == (user == "ann")
  expect is_allowed(user, state => state.projects.put("p", unflagged)) == (user == "ann")
  expect is_allowed(user, state => state.projects.remove("p")) == (user == "ann")
  expect not is_allowed(user, state => state.projects.put("p", project_of("bo")))
}

test "a teacher has at most 1,000 projects" {
  count = each(1_000, 1_001)
  is_saved = is_allowed("ann", state => {
    for i in 1..count { state.projects.put("{i}", project_of("ann")) }
  })

  expect is_saved == (count == 1_000)
}

test "only the organizer says who sits on a board" {
  role = each(0, organizer_role)
  expect is_allowed("bo", state => state.seat(:animal_care, "bo"), role) == (role == organizer_role)
  expect is_allowed("bo", state => state.unseat(:animal_care, "rae"), role)
    == (role == organizer_role)
}
