// A teacher sends a file again after its stored copy was damaged, as by an incomplete restore.
import tasks
import server/scenarios { checkpoint, count_files_containing, send_sigterm, start, wait }
import ./helpers {
  Damage, count_entries, count_mails, damage, decide, join, mails_to, new_project, pdf, reviewer,
  upload, url_of, with_server,
}

with scenarios

fn restart_with_damage(text: Str, how: Damage) {
  wait(5s)
  send_sigterm()
  damage(text, how)
  start([])
}

test "sending the current file again mends its stored copy, and isn't a revision" {
  how = each(Damage.all)
  with_server(() => {
    (ann, rae) = (join("ann"), reviewer("rae", "animal_care"))
    path = new_project(ann, ["animals"])
    _ = upload(ann, path, "A")
    approved = decide(rae, path, "animal_care", "approve", "A")
    restart_with_damage("A", how)
    expect ann.get(url_of(path, "A")).status() == 503

    since = checkpoint()
    expect upload(ann, path, "A").status() == 200
    expect ann.get(url_of(path, "A")).body == pdf("A")
    start([])
    expect rae.get(url_of(path, "A")).body == pdf("A")
    expect ann.get(path).body == approved.body and approved.text_at("status") == "cleared"
    expect count_entries(ann, path) == 3
    wait(5m)
    expect count_mails(since) == 0
    expect count_files_containing("%PDF") == 1
  })
}

test "going back to an earlier file whose copy was lost is a revision, and both download" {
  with_server(() => {
    (ann, _, _) = (join("ann"), reviewer("rae", "animal_care"), reviewer("rob", "animal_care"))
    path = new_project(ann, ["animals"])
    for text in ["A", "B"] { _ = upload(ann, path, text) }
    restart_with_damage("A", :missing)

    since = checkpoint()
    expect upload(ann, path, "A").text_at("status") == "in_review"
    expect count_entries(ann, path) == 4
    wait(5s)
    for name in ["ann", "rae", "rob"] { expect mails_to(name, since).size == 1 }

    for text in ["A", "B"] { expect ann.get(url_of(path, text)).body == pdf(text) }
  })
}

test "a file downloads whole while it's being sent again" {
  set_time_limit(120s)
  is_current = each(true, false)
  with_server(() => {
    (ann, rae) = (join("ann"), reviewer("rae", "animal_care"))
    path = new_project(ann, ["animals"])
    _ = upload(ann, path, "A")
    if not is_current { _ = upload(ann, path, "B") }
    wait(5s)
    replies = simulate(only: [:slow], () => tasks.map_index(3, i => {
      if i == 0 { rae.get(url_of(path, "A")) } else { upload(ann, path, "A") }
    }))

    expect replies[0].body == pdf("A")
    expect replies.all(reply => reply.status() == 200)
  })
}
