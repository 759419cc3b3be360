// A relay that refuses notices.
import server/scenarios {
  Behavior, Checkpoint, checkpoint, set_peer, set_peer_behavior, start, wait,
}
import ./helpers {
  address_of, join, last_mail_to, mails_to, new_project, reviewer, upload, with_server,
}

with scenarios

fn refuse_only(name: Str, code: Int) {
  set_peer_behavior("smtp", Behavior { response: :status(code), path: address_of(name) })
}

// How many mails Ann, Rae and Rob have each had.
fn counts(since: Checkpoint) -> List<Int> {
  ["ann", "rae", "rob"].map(name => mails_to(name, since).size)
}

test "notices that a wrongly set up relay refused arrive once it's put right" {
  (refused_for, to_rae) = each((72h - 1m, 1), (73h, 0))
  with_server(() => {
    (ann, _, _) = (join("ann"), reviewer("rae", "animal_care"), reviewer("rob", "animal_care"))
    var since = checkpoint()
    set_peer("smtp", :status(550))
    path = new_project(ann, ["animals"])
    _ = upload(ann, path, "A")
    wait(48h)
    start([])
    set_peer("smtp", :ok)
    wait(1h)
    expect counts(since) == [2, 2, 2]
    expect ["ann", "rae", "rob"].map(name => last_mail_to(name, since).header("subject")) == [
      "[in review] Mazes by ann",
      "[animal-care board: approval needed] Mazes by ann",
      "[animal-care board: approval needed] Mazes by ann",
    ]

    since = checkpoint()
    refuse_only("rae", 550)
    _ = upload(ann, path, "B")
    wait(1m)
    expect counts(since) == [1, 0, 1]
    wait(refused_for - 1m, jumps: 500)
    set_peer("smtp", :ok)
    wait(1h)
    expect counts(since) == [1, to_rae, 1]
  })
}

// These are the replies that SMTP has for "not now" and for "no".
type Code = Int where 421 <= it <= 556 and it % 100 <= 56
type Minutes = Int where 0 <= it < 72 * 60

test "whatever the relay refuses with, for less than three days, no notice is lost" (
  code: Code,
  is_only_rae: Bool,
  minutes: Minutes,
) {
  set_time_limit(120s)
  with_server(() => {
    (ann, _, _) = (join("ann"), reviewer("rae", "animal_care"), reviewer("rob", "animal_care"))
    since = checkpoint()
    if is_only_rae { refuse_only("rae", code) } else { set_peer("smtp", :status(code)) }
    _ = new_project(ann, ["animals"])
    wait(1s + 1m * minutes, jumps: 20)
    set_peer("smtp", :ok)
    wait(1h, jumps: 20)
    expect counts(since) == [1, 1, 1]
  })
}

test "however many of one person's notices are refused, the others' go at once" {
  set_time_limit(120s)
  code = each(421, 450, 452, 500, 530, 535, 550, 552, 553, 554)
  with_server(() => {
    (ann, _, _) = (join("ann"), reviewer("rae", "animal_care"), reviewer("rob", "animal_care"))
    since = checkpoint()
    refuse_only("rae", code)
    var due = 0
    for pause in [0s, 0s, 5m, 1h] {
      wait(pause, jumps: 20)
      for _ in 0..20 { _ = new_project(ann, ["animals"]) }
      due += 20
      wait(1m)
      expect counts(since) == [due, 0, due]
    }

    set_peer("smtp", :ok)
    wait(1h)
    expect counts(since) == [due, due, due]
  })
}

// Some relays take seconds to refuse an address. A scene's refuses at once, so here it's slow to
// accept the notices that it had refused.
test "slow tries of one person's notices hold up nobody else's" {
  with_server(() => {
    (ann, _, _) = (join("ann"), reviewer("rae", "animal_care"), reviewer("rob", "animal_care"))
    refuse_only("rae", 550)
    for _ in 0..40 { _ = new_project(ann, ["animals"]) }
    wait(2s)
    set_peer("smtp", :slow(5s))
    wait(20s)

    since = checkpoint()
    _ = new_project(ann, ["animals"])
    wait(1m)
    [to_ann, to_rae, to_rob] = counts(since) else panic("there are three people")
    expect to_ann == 1 and to_rob == 1 and 0 < to_rae < 40
  })
}
