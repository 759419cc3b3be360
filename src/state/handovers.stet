// Passing a teacher's projects to another.
part of state

// What the claims mean by "a handover from this teacher has to move this project".
spec fn State.moves(self, from_id: Text, id: Text) -> Bool {
  @projects.row(id) is some(project) and project.teacher_id == from_id and not project.is_withdrawn
}

// And by "since `before`, just these projects have changed, and only in their teacher". Without
// `has_same_origin`, a proof wouldn't know that `all_changes` finds each of them.
spec fn State.has_moved(self, before: State, to_id: Text, ids: [Text]) -> Bool {
  @projects.has_same_origin(before.projects) and every id: Text {
    if ids.has(id) {
      before.projects.row(id) is some(was)
        and @projects.row(id) is some(now)
        and now.is_handed(was, to_id)
    } else {
      identical(@projects.row(id), before.projects.row(id))
    }
  }
}

fn State.move_project(edit self, tx: Tx, id: Str, handover: Handover) {
  proved require @moves(handover.from_id, id) and handover.from_id != handover.to_id

  claim identical(self, State { ..old self, projects: @projects, history: @history })
  claim @has_moved(old self, handover.to_id, [id])
  claim @has_recorded(old self, tx, [id])

  var project = @projects.get(id) else panic("only a project that was found is moved")
  project.hand_to(handover.to_id)
  @projects.put(id, project)
  @add_entry(tx, id, project, :handed_over(handover))
}

// Whether the project has ever been handed over from this person.
fn State.is_old_teacher(self, person_id: Str, id: Str) -> Bool {
  @history.count_by(it => it.old_teacher, (id, person_id)) > 0
}

// Passes a teacher's projects to another, and returns their ids, oldest first. Those that are
// withdrawn stay, since they never change.
pub fn State.hand_over(edit self, tx: Tx, handover: Handover) -> List<Text> {
  require handover.from_id != handover.to_id

  claim identical(self, State { ..old self, projects: @projects, history: @history })
  claim succeeds
    == (tx.role >= organizer_role and @projects.count_by(it => it.teacher, handover.to_id) <= 1_000)
  claim if succeeds {
    every id: Text { result.has(id) == (old self).moves(handover.from_id, id) }
  }

  claim if succeeds {
    @has_moved(old self, handover.to_id, result) and @has_recorded(old self, tx, result)
  }

  if tx.role < organizer_role { fail error.forbidden() }
  var moved = List<Text>()
  ids = @projects.all_with_key(it => it.teacher, handover.from_id).keys()
  for done, id in ids {
    invariant identical(self, State { ..old self, projects: @projects, history: @history })
    invariant every other: Text {
      moved.has(other) == (ids[..done].has(other) and (old self).moves(handover.from_id, other))
    }

    invariant @has_moved(old self, handover.to_id, moved)
    invariant @has_recorded(old self, tx, moved)

    project = @projects.get(id) else panic("an index has only rows that are there")
    if project.is_withdrawn { continue }
    @move_project(tx, id, handover)
    moved.push(id)
  }

  // The rules would refuse this too, but would tell the organizer that she has too many herself.
  if @projects.count_by(it => it.teacher, handover.to_id) > max_projects_per_teacher {
    fail error.conflict("the new teacher would have too many projects")
  }

  moved
}
