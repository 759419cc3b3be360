// Counting each person's changes in a day.
part of state

// A change to a project may mail every reviewer, so this bounds the mail that one person causes.
// It's enough to register, upload and revise all of a teacher's projects.
const max_changes_per_day = 3 * max_projects_per_teacher

// A person's day begins with their first change, and ends early if the clock is set back past that.
fn State.add_to_tally(edit self, person_id: Str, now: Moment, changes: Int) {
  var tally = @tallies.get(person_id) else Tally { since: now }
  if now < tally.since or now >= tally.since + 24h { tally = Tally { since: now } }
  tally.changes += changes
  @tallies.put(person_id, tally)
}
