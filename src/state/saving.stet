// Saving a project, with its entry and its earlier files.
part of state

pub fn State.add_project(edit self, tx: Tx, id: Str, project: Project) {
  @projects.insert(id, project)
  @add_entry(tx, id, project, :registered)
}

// Saves a project as `act` has left it, and records that in its history.
pub fn State.save_project(edit self, tx: Tx, id: Str, project: Project, act: Act) {
  was = @projects.get(id) else panic("only a project that was found is saved")

  // To the store, the same flags in another order would be a change.
  if was != project { @replace_project(id, was, project) }

  // A decision that repeats the last in the same instant changes nothing, but is still an entry.
  is_changed = was != project and not project.has_only_new_copy(was)
  if is_changed or act is :decided(_) { @add_entry(tx, id, project, act) }
}

fn State.replace_project(edit self, id: Str, was: Project, now: Project) {
  @projects.put(id, now)
  file = was.protocol?.file else return
  current = now.protocol?.file else panic("a protocol is never taken away")
  if current == file { return }

  // The new copy takes the place of any older one, so that the file counts once toward a quota.
  @earlier_files.remove((id, current.sha256))
  if current.sha256 != file.sha256 { @earlier_files.put((id, file.sha256), file) }
}

fn State.next_number(self, id: Str) -> Int { @history.count_under(id) + 1 }

fn State.add_entry(edit self, tx: Tx, id: Str, project: Project, act: Act) {
  author = tx.members.get(tx.user_id) else panic("only a member changes a project")
  @history.insert((id, @next_number(id)), Entry {
    at: tx.now,
    by_id: tx.user_id,
    by: author.name,
    act,
    flags: project.flags,
    sha256: project.protocol?.file.sha256,
    status: project.status(),
  })
}
