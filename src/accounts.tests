import server/scenarios { anonymous, checkpoint, start_command, wait }
import ./helpers {
  count_mails, id_of, join, mailed_code, organizer, register, send_invitation, try_log_in, use_code,
  with_server,
}
import ./main

with scenarios

test "someone who's invited gets in with their mailed code, which works once" {
  with_server(() => {
    olga = organizer()
    code = mailed_code("ann", () => { expect send_invitation(olga, "ann").status() == 201 })
    expect try_log_in("ann").status() == 401
    expect use_code("ann", code).status() == 204
    expect use_code("ann", code).status() == 403
    expect try_log_in("ann").status() == 200
    expect olga.get("/people").text_at("items.1.name") == "ann@example.com"
    expect send_invitation(olga, "ann").status() == 409
  })
}

test "only the organizer invites or lists people" {
  with_server(() => {
    ann = join("ann")
    expect send_invitation(ann, "bo").status() == 403
    expect send_invitation(anonymous(), "bo").status() == 401
    expect ann.get("/people").status() == 403
  })
}

test "a forgotten password is reset by mail, which ends the old sessions" {
  with_server(() => {
    ann = join("ann")
    code = mailed_code("ann", () => {
      expect anonymous().post("/forgot", `{"name":"ann@example.com"}`).status() == 202
    })

    expect use_code("ann", code).status() == 204
    expect register(ann, []).status() == 401
  })
}

test "someone who's disabled is kept out until they're enabled" {
  with_server(() => {
    (olga, ann) = (organizer(), join("ann"))
    id = id_of(ann)
    expect helpers.set_disabled(olga, id, true).status() == 200
    expect register(ann, []).status() == 401
    expect try_log_in("ann").status() == 403
    expect helpers.set_disabled(olga, id, false).status() == 200
    expect try_log_in("ann").status() == 200
    expect helpers.set_disabled(olga, id_of(olga), true).status() == 403
  })
}

test "asking for a code for an unknown address seems to work, and mails nobody" {
  with_server(() => {
    since = checkpoint()
    expect anonymous().post("/forgot", `{"name":"nobody@example.com"}`).status() == 202
    wait(20s)
    expect count_mails(since) == 0
  })
}

test "an invitation is either mailed or refused" {
  (name, is_mailed) = each(("a+b", true), ("o'neil", true), ("a%b", false), ("a!b", false))
  with_server(() => {
    (olga, since) = (organizer(), checkpoint())
    expect send_invitation(olga, name).status() == if is_mailed { 201 } else { 400 }
    wait(20s)
    expect count_mails(since) == if is_mailed { 1 } else { 0 }
    expect olga.get("/people").int_at("items.size") == if is_mailed { 2 } else { 1 }
  })
}

test "the server doesn't start with an organizer whom it can't mail" {
  settings = ["SMTP=log", "MAIL_FROM=fair@example.com", "ORGANIZER_PASSWORD=olga password"]
  scenarios.run(
    main.main,
    autostart: false,
    settings: settings + ["ORGANIZER_EMAIL=a%b@example.com"],
    () => { expect start_command("").wait_for_exit(5s) == 2 },
  )
}
