// Saving a project, with its entry and its earlier files.
part of state

pub fn State.add_project(edit self, tx: Tx, id: Str, project: Project) {
  @projects.insert(id, project)
  @add_entry(tx, id, project, :registered)
}

// Saves a project as `act` has left it, and records that in its history. Uploads and decisions have
// functions of their own.
pub fn State.save_project(edit self, tx: Tx, id: Str, project: Project, act: Act) {
  // The same flags again are no change, though in another order they would be one to the store.
  if @projects.get(id) == project { return }

  @projects.put(id, project)
  @add_entry(tx, id, project, act)
}

// Saves a project that has just been given this decision. That's always an entry, even if it
// repeats the last one in the same instant, and so changes nothing.
pub fn State.save_decision(
  edit self,
  tx: Tx,
  id: Str,
  project: Project,
  board: Board,
  decision: Decision,
) {
  // Without these clauses, the proofs of the store's rules are too large to be found reliably.
  proved require @projects.row(id) is some(was) and project.is_decided(was, board, decision)
  proved require decision.reviewer_id == tx.user_id and decision.decided_at == tx.now

  claim identical(self, State { ..old self, projects: @projects, history: @history })
  claim @has_recorded(old self, tx, [id])
  claim if (old @projects).row(id) == project {
    identical(@projects, old @projects)
  } else {
    @projects.has_same_origin(old @projects)
      and @projects.differs_only_at(old @projects, id)
      and identical(@projects.row(id), some(project))
  }

  if @projects.get(id) != project { @projects.put(id, project) }
  ruling = Ruling { board, verdict: decision.verdict, comment: decision.comment }

  // The stored row may only equal `project`, so the proof has to be shown that either will do.
  prove @projects.row(id) is some(now)
    and now.status() == project.status()
    and now.flags == project.flags
    and now.protocol == project.protocol
    and now.decisions.get(board) == decision
  prove @projects.row(id) is some(now)
    and (old @projects).row(id) is some(was)
    and now.is_decided(was, board, decision)

  @add_entry(tx, id, project, :decided(ruling))
  prove @entry_count(id) == (old self).entry_count(id) + 1
  prove every other: Text {
    if other != id { @entry_count(other) == (old self).entry_count(other) }
  }

  prove @history.row((id, @entry_count(id))) is some(entry)
    and @projects.row(id) is some(now)
    and entry.is_true_of((old @projects).row(id), now)
}

// Saves a project that has just been sent a file. If that's a different file, this keeps the one
// that it replaces, and adds an entry.
pub fn State.save_upload(edit self, tx: Tx, id: Str, project: Project) {
  was = @projects.get(id) else panic("only a project that was found is saved")
  sent = project.protocol?.file else panic("it has just been sent a file")
  @projects.put(id, project)

  // The new copy takes the place of any older one, so that the file counts once toward a quota. An
  // earlier release may have left even the current file here.
  @earlier_files.remove((id, sent.sha256))
  if was.is_current(sent.sha256) { return }

  if was.protocol?.file is some(replaced) { @earlier_files.put((id, replaced.sha256), replaced) }
  @add_entry(tx, id, project, :uploaded)
}

spec fn State.entry_count(self, id: Text) -> Int { @history.count_in(:under(id)) }

// What the claims mean by "just these projects have gained an entry, which is true and comes next".
spec fn State.has_recorded(self, before: State, tx: Tx, ids: [Text]) -> Bool {
  every id: Text {
    @entry_count(id) == before.entry_count(id) + if ids.has(id) { 1 } else { 0 }
  }
    and every key: (Text, Int) {
      if ids.has(key.0) and key.1 == before.entry_count(key.0) + 1 {
        before.history.row(key) is none
          and @history.row(key) is some(entry)
          and @projects.row(key.0) is some(now)
          and entry.by_id == tx.user_id
          and entry.at == tx.now
          and entry.is_true_of(before.projects.row(key.0), now)
      } else {
        identical(@history.row(key), before.history.row(key))
      }
    }
}

fn State.next_number(self, id: Str) -> Int { @history.count_under(id) + 1 }

fn State.add_entry(edit self, tx: Tx, id: Str, project: Project, act: Act) {
  author = tx.members.get(tx.user_id) else panic("only a member changes a project")
  @history.insert((id, @next_number(id)), Entry {
    at: tx.now,
    by_id: tx.user_id,
    by: author.name,
    act,
    flags: project.flags,
    sha256: project.protocol?.file.sha256,
    status: project.status(),
  })
}
