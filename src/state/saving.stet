// Saving a project, with its entry and its earlier files.
part of state

pub fn State.add_project(edit self, tx: Tx, id: Str, project: Project) {
  @projects.insert(id, project)
  @add_entry(tx, id, project, :registered)
}

// Saves a project as `act` has left it, and records that in its history. An upload goes through
// `save_upload`.
pub fn State.save_project(edit self, tx: Tx, id: Str, project: Project, act: Act) {
  was = @projects.get(id) else panic("only a project that was found is saved")

  // To the store, the same flags in another order would be a change.
  if was != project { @projects.put(id, project) }

  // A decision that repeats the last in the same instant changes nothing, but is still an entry.
  if was != project or act is :decided(_) { @add_entry(tx, id, project, act) }
}

// Saves a project that has just been sent a file. If that's a different file, this keeps the one
// that it replaces, and adds an entry.
pub fn State.save_upload(edit self, tx: Tx, id: Str, project: Project) {
  was = @projects.get(id) else panic("only a project that was found is saved")
  sent = project.protocol?.file else panic("it has just been sent a file")
  @projects.put(id, project)

  // The new copy takes the place of any older one, so that the file counts once toward a quota. An
  // earlier release may have left even the current file here.
  @earlier_files.remove((id, sent.sha256))
  if was.is_current(sent.sha256) { return }

  if was.protocol?.file is some(replaced) { @earlier_files.put((id, replaced.sha256), replaced) }
  @add_entry(tx, id, project, :uploaded)
}

fn State.next_number(self, id: Str) -> Int { @history.count_under(id) + 1 }

fn State.add_entry(edit self, tx: Tx, id: Str, project: Project, act: Act) {
  author = tx.members.get(tx.user_id) else panic("only a member changes a project")
  @history.insert((id, @next_number(id)), Entry {
    at: tx.now,
    by_id: tx.user_id,
    by: author.name,
    act,
    flags: project.flags,
    sha256: project.protocol?.file.sha256,
    status: project.status(),
  })
}
