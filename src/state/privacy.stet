// Proves that asking for a project by its id doesn't tell an outsider that it exists. Every route
// under /projects/:id starts with `project_for`. Only the prover needs this file.
part of state

type Outcome = found(Project) | refused(error.Error)

fn State.outcome_for(self, caller: SignedIn<Text>, id: Str) -> Outcome {
  :found(@project_for(caller, id) catch refusal { return :refused(refusal) })
}

// Taking away a project that the caller may not see changes no lookup of theirs, nor any word of a
// refusal. `fails nothing` makes sure that refusals are caught and compared.
pub fn hidden_project_changes_no_lookup(
  edit state: State,
  caller: SignedIn<Text>,
  asked_id: Str,
  hidden_id: Str,
) -> ProofOnly<Bool> fails nothing {
  claim result

  spec is_shown = state.shows(caller.id, caller.role, hidden_id)
  with_it = state.outcome_for(caller, asked_id)
  state.projects.remove(hidden_id)
  without_it = state.outcome_for(caller, asked_id)
  proof_only(is_shown or identical(with_it, without_it))
}
