import server/attachments { fake_file }

const now = Moment.epoch()

fn with_plan(flags: [Hazard]) -> Project {
  var project = Project("ann", "Mazes", "Sam", Set.of(flags))
  project.upload(fake_file("plan"), now)
  project
}

fn by(reviewer_id: Str, verdict: Verdict, file: Str = "plan") -> Decision {
  Decision { verdict, sha256: fake_file(file).sha256, reviewer_id, comment: "", decided_at: now }
}

test "a project with no flags is cleared once it has a protocol" {
  expect Project("ann", "Mazes", "Sam", Set()).status() == :awaiting_protocol
  expect with_plan([]).status() == :cleared
}

test "a project is cleared by the last of its boards" {
  var project = with_plan([:people, :microbes])
  project.decide(:human_subjects, by("hal", :approve))
  expect project.status() == :in_review
  project.decide(:scientific_review, by("sue", :approve))
  expect project.status() == :cleared
}

test "a revision revokes an approval for good" {
  var project = with_plan([:animals])
  project.decide(:animal_care, by("rae", :approve))
  project.upload(fake_file("plan"), now)
  expect project.status() == :cleared
  for file in ["revised plan", "plan"] {
    project.upload(fake_file(file), now)
    expect project.status() == :in_review
  }
}

test "a revision also revokes the approval of a board that isn't required just then" {
  var project = with_plan([:animals])
  project.decide(:animal_care, by("rae", :approve))
  project.set_flags(Set())
  project.upload(fake_file("revised plan"), now)
  project.upload(fake_file("plan"), now)
  project.set_flags(Set.of([:animals]))
  expect project.status() == :in_review
}

test "unticking a flag and ticking it again keeps the board's decision" {
  verdict = each(Verdict.all)
  var project = with_plan([:animals])
  project.decide(:animal_care, by("rae", verdict))
  project.set_flags(Set())
  project.set_flags(Set.of([:animals]))
  expect project.status() == if verdict is :approve { Status.cleared } else { Status.sent_back }
}

test "a decision has to be on the current file, and by a required board" {
  var project = with_plan([:animals])
  expect project.decide(:animal_care, by("rae", :approve, "old plan")) fails :not_current
  expect project.decide(:human_subjects, by("hal", :approve)) fails :not_required
}

test "a send-back overrides an approval, and only its author or a revision lifts it" {
  var project = with_plan([:animals])
  project.decide(:animal_care, by("rae", :approve))
  project.decide(:animal_care, by("rob", :send_back))
  expect project.status() == :sent_back
  expect project.decide(:animal_care, by("rae", each(Verdict.all))) fails :already_sent_back

  if each(true, false) {
    project.decide(:animal_care, by("rob", :approve))
  } else {
    project.upload(fake_file("revised plan"), now)
    project.decide(:animal_care, by("rae", :approve, "revised plan"))
  }

  expect project.status() == :cleared
}

test "a send-back is a dropped objection while its board isn't needed, even after a revision" {
  var project = with_plan([:people, :animals])
  project.decide(:human_subjects, by("hal", :approve))
  project.decide(:animal_care, by("rae", :send_back))
  if each(true, false) { project.upload(fake_file("revised plan"), now) }
  expect project.dropped_objections().is_empty()
  project.set_flags(Set())
  expect project.dropped_objections() == [:animal_care] and project.status() == :cleared
  project.set_flags(Set.of([:animals]))
  expect project.dropped_objections().is_empty()
  project.withdraw()
  expect project.dropped_objections() == [:animal_care]
}
