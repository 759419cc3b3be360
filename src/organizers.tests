// A fair that has been started with several organizers' addresses over time.
import server/scenarios { checkpoint, wait }
import ./helpers {
  decide, id_of, join, log_in, organizer, register_as, restart_with, reviewer, set_disabled,
  set_flags, try_log_in, upload, url_of, with_server,
}

with scenarios

test "a successor shuts the former organizer out, until she enables her again" {
  with_server(() => {
    (olga, ann, bo, rae) = (organizer(), join("ann"), join("bo"), reviewer("rae", "animal_care"))
    mice = register_as(ann, "Mice", ["animals"])
    _ = upload(ann, mice, "A")

    restart_with("pia")
    pia = log_in("pia")
    (olga_id, pia_id) = (id_of(olga), id_of(pia))
    for by in [olga, pia] { expect set_disabled(by, pia_id, true).status() == 403 }
    expect olga.get(url_of(mice, "A")).status() == 200
    expect set_disabled(pia, olga_id, true).status() == 200
    expect olga.get(url_of(mice, "A")).status() == 401
    expect try_log_in("olga").status() == 403

    since = checkpoint()
    _ = decide(rae, mice, "animal_care", "send_back", "A")
    _ = set_flags(ann, mice, [])
    wait(5s)
    [dropped] = since.outgoing_calls("MAIL pia@example.com") else panic("Pia is due one mail")
    expect dropped.header("subject") == "[cleared, after an objection was dropped] Mice"
    expect since.outgoing_calls("MAIL olga@example.com").is_empty()

    restart_with("olga")
    expect try_log_in("olga").status() == 403
    restart_with("pia")
    expect set_disabled(pia, olga_id, false).status() == 200
    expect organizer().get("/people").status() == 200

    restart_with("bo")
    expect bo.get("/people").status() == 403
    expect set_disabled(pia, olga_id, true).status() == 403
    expect set_disabled(organizer(), pia_id, true).status() == 403
  })
}
