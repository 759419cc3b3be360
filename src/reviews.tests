import tasks
import server/scenarios { OpenStream, Reply, TestClient, wait }
import ./helpers {
  Listed, decide, hash_of, id_of, join, new_project, organizer, read_all, reviewer, seat,
  set_disabled, set_flags, unseat, upload, with_server,
}

with scenarios

test "a protocol is sent back, revised and cleared, and a later revision undoes that" {
  with_server(() => {
    (ann, hal, rae) =
      (join("ann"), reviewer("hal", "human_subjects"), reviewer("rae", "animal_care"))
    path = new_project(ann, ["people", "animals"])
    expect ann.get(path).text_at("status") == "awaiting_protocol"
    expect upload(ann, path, "one").text_at("status") == "in_review"
    expect decide(hal, path, "human_subjects", "approve", "one").text_at("status") == "in_review"
    expect decide(rae, path, "animal_care", "send_back", "one", "No water?").text_at("status")
      == "sent_back"

    revised = upload(ann, path, "two")
    expect revised.text_at("reviews.0.standing") == "pending"
    expect revised.text_at("reviews.0.last_decision.sha256") == hash_of("one")
    expect revised.json_at("reviews.0.last_decision.is_revoked") == "true"
    expect revised.text_at("reviews.1.last_decision.comment") == "No water?"
    expect decide(rae, path, "animal_care", "approve", "two").text_at("status") == "in_review"
    expect decide(hal, path, "human_subjects", "approve", "two").text_at("status") == "cleared"

    expect set_flags(ann, path, ["animals"]).text_at("status") == "cleared"
    expect set_flags(ann, path, ["animals", "microbes"]).text_at("status") == "in_review"
    expect set_flags(ann, path, ["animals"]).text_at("status") == "cleared"
    expect upload(ann, path, "three").text_at("status") == "in_review"
  })
}

test "a decision is refused unless it's by a required board's reviewer, on the current file" {
  with_server(() => {
    (ann, hal, rae) = (
      reviewer("ann", "animal_care"),
      reviewer("hal", "human_subjects"),
      reviewer("rae", "animal_care"),
    )
    path = new_project(ann, ["people", "animals"])
    expect decide(rae, path, "animal_care", "approve", "one").text_at("error") == "not_current"
    _ = upload(ann, path, "one")
    _ = upload(ann, path, "two")
    expect decide(rae, path, "animal_care", "approve", "one").text_at("error") == "not_current"
    for (person, code) in [
      (ann, "own_project"),
      (hal, "not_on_board"),
      (organizer(), "not_on_board"),
    ] {
      refused = decide(person, path, "animal_care", "approve", "two")
      expect refused.status() == 403 and refused.text_at("error") == code
    }

    expect decide(join("bo"), path, "animal_care", "approve", "two").status() == 404
    _ = seat(organizer(), "scientific_review", id_of(rae))
    expect decide(rae, path, "scientific_review", "approve", "two").text_at("error")
      == "not_required"
    expect ann.get(path).json_at("reviews.1.last_decision") == "null"
  })
}

fn refusal_in(reply: Reply) -> Text { "{reply.status()} {reply.text_at("error")}" }

test "a decision is refused first for who sent it, then for its board, and then for its file" {
  with_server(() => {
    (olga, ann) = (organizer(), join("ann"))
    (rae, rob) = (reviewer("rae", "animal_care"), reviewer("rob", "animal_care"))
    mice = new_project(ann, ["animals"], title: "Mice")
    _ = upload(ann, mice, "A")
    _ = decide(rae, mice, "animal_care", "send_back", "A")
    _ = seat(olga, "scientific_review", id_of(rob))

    expect [ann, rae, rob].map(
      by => refusal_in(decide(by, mice, "scientific_review", "approve", "B"))
    ) == ["403 own_project", "403 not_on_board", "409 not_required"]
    expect ["B", "A"].map(file => refusal_in(decide(rob, mice, "animal_care", "approve", file)))
      == ["409 not_current", "409 already_sent_back"]

    _ = ann.delete(mice)
    expect [ann, olga].map(by => refusal_in(decide(by, mice, "animal_care", "approve", "A")))
      == ["403 own_project", "403 not_on_board"]
    expect decide(rae, mice, "animal_care", "approve", "A").status() == 404
  })
}

test "a decision still counts after its reviewer is unseated and disabled" {
  (verdict, status) = each(("approve", "cleared"), ("send_back", "sent_back"))
  with_server(() => {
    (olga, ann, rae) = (organizer(), join("ann"), reviewer("rae", "animal_care"))
    (path, rae_id) = (new_project(ann, ["animals"]), id_of(rae))
    _ = upload(ann, path, "one")
    _ = decide(rae, path, "animal_care", verdict, "one")
    expect unseat(olga, "animal_care", rae_id).status() == 204
    expect set_disabled(olga, rae_id, true).status() == 200
    expect ann.get(path).text_at("status") == status
  })
}

test "an approval that races a revision never clears the new file" {
  with_server(() => {
    (ann, rae) = (join("ann"), reviewer("rae", "animal_care"))
    path = new_project(ann, ["animals"])
    _ = upload(ann, path, "one")
    (revision, approval) = simulate(
      only: [],
      () => tasks.all(
        () => upload(ann, path, "two"),
        () => decide(rae, path, "animal_care", "approve", "one"),
      ),
    )

    // If the approval came first, the revision's reply shows it.
    was_first = revision.json_at("reviews.0.last_decision") != "null"
    expect approval.status() == if was_first { 200 } else { 409 }
    expect ann.get(path).text_at("status") == "in_review"
  })
}

test "an approval that races a send-back never erases it" {
  with_server(() => {
    (ann, rae, rob) = (join("ann"), reviewer("rae", "animal_care"), reviewer("rob", "animal_care"))
    path = new_project(ann, ["animals"])
    _ = upload(ann, path, "one")
    _ = simulate(
      only: [],
      () => tasks.all(
        () => decide(rob, path, "animal_care", "send_back", "one"),
        () => decide(rae, path, "animal_care", "approve", "one"),
      ),
    )

    expect ann.get(path).text_at("status") == "sent_back"
  })
}

// Returns the paths of the projects in the animal-care board's queue, read one to a page.
fn queue(person: TestClient) -> List<Text> {
  read_all<Listed>(person, "/boards/animal_care/queue", "limit=1").map(project => project.path())
}

test "a queue has the files that wait for its board, starting with the oldest" {
  with_server(() => {
    (ann, rae) = (join("ann"), reviewer("rae", "animal_care"))
    (mice, fish) = (new_project(ann, ["animals"]), new_project(ann, ["animals", "people"]))
    _ = upload(ann, new_project(ann, ["people"]), "survey")
    expect queue(rae).is_empty()

    for path in [fish, mice] {
      _ = upload(ann, path, "one")
      wait(1s)
    }

    expect queue(rae) == [fish, mice]
    _ = decide(rae, fish, "animal_care", "send_back", "one")
    expect queue(rae) == [mice]
    _ = upload(ann, fish, "two")
    expect queue(rae) == [mice, fish]
    _ = decide(rae, mice, "animal_care", "approve", "one")
    _ = set_flags(ann, fish, ["people"])
    expect queue(rae).is_empty()
    expect ann.get("/boards/animal_care/queue").status() == 403
    expect rae.get("/boards/human_subjects/queue").status() == 403
  })
}

test "a reviewer hears at once of each change to their queue, and of no other" {
  with_server(() => {
    (ann, rae) = (join("ann"), reviewer("rae", "animal_care"))
    expect ann.stream("/boards/animal_care/events").response.status() == 403
    live = rae.stream("/boards/animal_care/events")
    expect live.read_for(200ms).size == 1

    path = new_project(ann, ["animals"])
    _ = upload(ann, new_project(ann, ["people"]), "survey")
    expect live.read_for(2s).is_empty()

    for (file, events) in [("one", 1), ("two", 1), ("two", 0)] {
      _ = upload(ann, path, file)
      expect live.read_for(200ms).size == events
    }

    _ = decide(rae, path, "animal_care", "approve", "two")
    expect live.read_for(200ms).size == 1

    _ = unseat(organizer(), "animal_care", id_of(rae))
    _ = upload(ann, path, "three")
    expect live.next(2s).is_closed()
  })
}

// Takes the step, and returns the boards whose streams it wakes.
fn woken_by(streams: [OpenStream], step: fn() -> Reply) -> List<Board> {
  expect step().status() < 300
  Board.all.filter(board => not streams[Int(board)].read_for(200ms).is_empty())
}

test "a send-back or a flag wakes just the queues that it changes" {
  with_server(() => {
    ann = join("ann")
    reviewers = Board.all.map(board => reviewer(board.name, board.name))
    rae = reviewers[Int(Board.animal_care)]
    path = new_project(ann, ["animals"])
    _ = upload(ann, path, "one")
    live = Board.all.map(board => reviewers[Int(board)].stream("/boards/{board.name}/events"))
    for stream in live { expect stream.read_for(200ms).size == 1 }

    // The project leaves the queue, and nothing more happens there until it's revised.
    expect woken_by(live, () => decide(rae, path, "animal_care", "send_back", "one"))
      == [:animal_care]
    expect woken_by(live, () => set_flags(ann, path, [])).is_empty()
    expect woken_by(live, () => set_flags(ann, path, ["animals"])).is_empty()
    expect woken_by(live, () => upload(ann, path, "two")) == [:animal_care]

    // A queue shows each project's flags and decisions, so the boards that still wait hear too.
    expect woken_by(live, () => set_flags(ann, path, ["animals", "people"]))
      == [:human_subjects, :animal_care]
    expect woken_by(live, () => decide(rae, path, "animal_care", "send_back", "two"))
      == [:human_subjects, :animal_care]

    expect woken_by(live, () => set_flags(ann, path, ["animals"])) == [:human_subjects]
    expect woken_by(live, () => set_flags(ann, path, ["microbes"])) == [:scientific_review]
    expect woken_by(live, () => set_flags(ann, path, ["microbes", "microbes"])).is_empty()
    expect woken_by(live, () => set_flags(ann, path, [])) == [:scientific_review]
  })
}

test "a reviewer who's disabled or logs out stops hearing of the queue" {
  is_disabled = each(true, false)
  with_server(() => {
    rae = reviewer("rae", "animal_care")
    live = rae.stream("/boards/animal_care/events")
    expect live.read_for(200ms).size == 1
    if is_disabled {
      expect set_disabled(organizer(), id_of(rae), true).status() == 200
    } else {
      expect rae.post("/logout", "").status() == 204
    }

    expect live.next(35s).is_closed()
  })
}
