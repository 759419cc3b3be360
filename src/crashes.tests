// A revision and a handover through the real routes, with crashes and a failing disk.
import server/scenarios { checkpoint, wait }
import ./helpers {
  count_entries, decide, hand_over, hash_of, id_of, join, mails_to, new_project, organizer, pdf,
  reviewer, upload, url_of, with_server,
}

with scenarios

test "whatever fails, a revision is saved whole, with its revocation, entry and mail, or not at all" {
  set_time_limit(120s)
  with_server(() => {
    (ann, rae) = (join("ann"), reviewer("rae", "animal_care"))
    path = new_project(ann, ["animals"])
    _ = upload(ann, path, "one")
    _ = decide(rae, path, "animal_care", "approve", "one")
    wait(5s)
    since = checkpoint()
    reply = simulate(() => upload(ann, path, "two"))

    // An upload whose connection broke may still be on its way to a slow disk.
    wait(1m)
    saved = ann.get(path)
    is_revised = saved.text_at("protocol.sha256") == hash_of("two")
    if reply.end is :status(200) { expect is_revised }
    expect saved.text_at("status") == if is_revised { "in_review" } else { "cleared" }
    expect ann.get(saved.text_at("protocol.url")).body
      == pdf(if is_revised { "two" } else { "one" })
    expect ann.get(url_of(path, "one")).body == pdf("one")
    expect count_entries(ann, path) == if is_revised { 4 } else { 3 }
    expect rae.get("/boards/animal_care/queue").int_at("items.size")
      == if is_revised { 1 } else { 0 }

    wait(30m, jumps: 10)
    for name in ["ann", "rae"] { expect mails_to(name, since).is_empty() == not is_revised }
  })
}

test "whatever fails, a handover moves every project, each with its entry and mail, or none" {
  set_time_limit(120s)
  with_server(() => {
    (olga, ann, bo) = (organizer(), join("ann"), join("bo"))
    (ann_id, bo_id) = (id_of(ann), id_of(bo))
    paths = [new_project(ann, []), new_project(ann, ["animals"])]
    _ = upload(ann, paths[1], "one")
    _ = decide(reviewer("rae", "animal_care"), paths[1], "animal_care", "send_back", "one")
    wait(5s)
    since = checkpoint()
    reply = simulate(() => hand_over(olga, ann_id, bo_id))

    wait(1m)
    is_moved = olga.get(paths[0]).text_at("teacher_id") == bo_id
    if reply.end is :status(200) { expect is_moved }
    for (path, entries) in [(paths[0], 1), (paths[1], 3)] {
      expect olga.get(path).text_at("teacher_id") == if is_moved { bo_id } else { ann_id }
      expect count_entries(olga, path) == entries + if is_moved { 1 } else { 0 }
    }

    wait(30m, jumps: 10)
    expect mails_to("bo", since).is_empty() == not is_moved
  })
}
