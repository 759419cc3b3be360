import server/scenarios { Checkpoint, checkpoint, power_loss, set_peer, start, wait }
import ./helpers {
  address_of, count_mails, decide, hand_over, id_of, join, last_mail_to, mails_to, new_project,
  organizer, pdf, register, reviewer, seat, set_disabled, set_flags, unseat, upload, with_server,
}

with scenarios

test "a notice from before objections were mailed is read as a teacher's or a reviewer's" {
  (board, audience) =
    each(("", Audience.teacher), (`"board":"animal_care",`, Audience.reviewer(:animal_care)))
  saved = `{"recipient_id":"m1",` + board + `"project_id":"p1","title":"Mice","event":"revised"}`
  expect json.decode_saved<Notice>(saved)
    == Notice { recipient_id: "m1", audience, project_id: "p1", title: "Mice", event: :revised }
}

// Takes the step, and returns each mail that it leads to, as its recipient and its summary.
fn mails_after(step: fn()) -> List<Text> {
  since = checkpoint()
  step()
  wait(5s)
  var mails = List<Text>()
  for name in ["ann", "bo", "hal", "olga", "rae", "rob"] {
    for mail in mails_to(name, since) {
      mails.push("{name} {mail.header("subject").trim_suffix(" Mazes by ann")}")
    }
  }

  mails
}

test "each change to the needed approvals is mailed to the teacher and the boards concerned" {
  with_server(() => {
    (ann, hal) = (join("ann"), reviewer("hal", "human_subjects"))
    (rae, _) = (reviewer("rae", "animal_care"), reviewer("rob", "animal_care"))
    var path = ""
    expect mails_after(() => { path = new_project(ann, ["people"]) })
      == ["ann [protocol needed]", "hal [human-subjects board: required, once there's a protocol]"]

    needs_hal = "hal [human-subjects board: approval needed]"
    expect mails_after(() => { _ = upload(ann, path, "one") }) == ["ann [in review]", needs_hal]
    expect mails_after(() => { _ = upload(ann, path, "two") }) == ["ann [in review]", needs_hal]
    expect mails_after(() => { _ = decide(hal, path, "human_subjects", "approve", "two") })
      == ["ann [cleared]", "hal [human-subjects board: approved]"]

    expect mails_after(() => { _ = set_flags(ann, path, ["people", "animals"]) }) == [
      "ann [in review]",
      "rae [animal-care board: approval needed]",
      "rob [animal-care board: approval needed]",
    ]
    expect mails_after(() => { _ = decide(rae, path, "animal_care", "send_back", "two") }) == [
      "ann [sent back]",
      "rae [animal-care board: sent back]",
      "rob [animal-care board: sent back]",
    ]
    expect mails_after(() => { _ = set_flags(ann, path, ["people"]) }) == [
      "ann [cleared]",
      "olga [cleared, after an objection was dropped]",
      "rae [animal-care board: not required]",
      "rob [animal-care board: not required]",
    ]

    expect mails_after(() => { _ = upload(ann, path, "three") }) == ["ann [in review]", needs_hal]
    expect mails_after(() => { _ = ann.delete(path) })
      == ["ann [withdrawn]", "hal [human-subjects board: not required]"]
  })
}

test "nobody is mailed about a change that leaves the needed approvals as they were" {
  with_server(() => {
    (ann, _) = (join("ann"), reviewer("rae", "scientific_review"))
    path = new_project(ann, ["chemicals"])
    wait(5s)
    expect mails_after(() => { _ = upload(ann, path, "one") }).size == 2
    expect mails_after(() => { _ = upload(ann, path, "one") }).is_empty()
    expect mails_after(() => { _ = set_flags(ann, path, ["chemicals", "microbes"]) }).is_empty()
  })
}

test "the teacher's mail says what happened, and quotes the reviewer" {
  with_server(() => {
    (ann, rae) = (join("ann"), reviewer("rae", "animal_care"))
    path = new_project(ann, ["animals"])
    _ = upload(ann, path, "one")
    wait(5s)
    since = checkpoint()
    _ = decide(rae, path, "animal_care", "send_back", "one", "No water?\nNo food?")
    wait(5s)
    sent = last_mail_to("ann", since)
    expect sent.contains("A board gave its decision.")
    expect sent.body.lines()
      .join("|")
      .contains("- animal-care board: sent back|  > No water?|  > No food?|")
  })
}

// Returns each of this person's mails as the sentence that says what happened.
fn events_told(name: Str, since: Checkpoint) -> List<Text> {
  mails_to(name, since).map(mail => {
    Text(mail.body.lines()[3].cut_text(": ").1 else panic("the event follows its time"))
  })
}

test "a first upload and a revision are each called that, and the same file again is neither" {
  with_server(() => {
    ann = join("ann")
    since = checkpoint()
    mice = new_project(ann, ["animals"], title: "Mice")
    wait(5s)
    _ = upload(ann, mice, "A")
    wait(5s)
    _ = set_flags(ann, mice, ["animals", "chemicals"])
    for file in ["B, which is longer", "B, which is longer", "A"] {
      wait(5s)
      _ = upload(ann, mice, file)
    }

    wait(5s)
    revised = "A revised protocol was uploaded, which revoked any approvals of the older file."
    expect events_told("ann", since) == [
      "The project was registered.",
      "A protocol was uploaded.",
      "The project's hazard flags were changed.",
      revised,
      revised,
    ]
    expect ann.get(mice).int_at("protocol.bytes") == pdf("A").size
  })
}

test "mail outlasts an outage and a power cut, isn't stale, and skips those who've left" {
  with_server(() => {
    (olga, ann) = (organizer(), join("ann"))
    (rae, rob, hal) = (
      reviewer("rae", "animal_care"),
      reviewer("rob", "animal_care"),
      reviewer("hal", "animal_care"),
    )
    path = new_project(ann, ["animals"])
    _ = upload(ann, path, "one")
    wait(5s)

    set_peer("smtp", :down)
    expect decide(rae, path, "animal_care", "approve", "one").text_at("status") == "cleared"
    _ = upload(ann, path, "two")
    _ = unseat(olga, "animal_care", id_of(rob))
    _ = set_disabled(olga, id_of(hal), true)
    wait(1m)
    power_loss()
    start([])

    needs_rae = "rae [animal-care board: approval needed]"
    expect mails_after(() => {
      set_peer("smtp", :ok)
      wait(15m)
    }) == ["ann [in review]", "ann [in review]", needs_rae, needs_rae]
  })
}

test "no title or comment stops a notice, or adds a recipient to it" {
  odd = each("a\r\nBcc: eve@example.com\r\n.\r\n", "a\u{0}\u{7f}\r", "🐁".repeat(200))
  with_server(() => {
    (ann, rae) = (join("ann"), reviewer("rae", "animal_care"))
    since = checkpoint()
    path = new_project(ann, ["animals"], title: odd, student: odd)
    _ = upload(ann, path, "one")
    _ = decide(rae, path, "animal_care", "send_back", "one", odd.repeat(20))
    wait(5s)
    expect mails_to("ann", since).size == 3
    expect count_mails(since) == 6
  })
}

test "a notice is tried for three days, and then given up" {
  (outage, expected) = each((70h, 1), (74h, 0))
  with_server(() => {
    ann = join("ann")
    set_peer("smtp", :down)
    _ = new_project(ann, ["animals"])
    wait(outage)
    expect mails_after(() => {
      set_peer("smtp", :ok)
      wait(30m, jumps: 10)
    }).size == expected
  })
}

test "a slow 'cleared' doesn't arrive after the news of a revision" {
  with_server(() => {
    (ann, rae) = (join("ann"), reviewer("rae", "animal_care"))
    path = new_project(ann, ["animals"])
    _ = upload(ann, path, "one")
    wait(5s)
    since = checkpoint()
    simulate(replay: "slow(smtp_request, 1)", () => {
      expect decide(rae, path, "animal_care", "approve", "one").text_at("status") == "cleared"
      expect upload(ann, path, "two").text_at("status") == "in_review"
      wait(1s)
    })

    wait(2m)
    expect last_mail_to("ann", since).header("subject") == "[in review] Mazes by ann"
  })
}

type Step = approve | send_back | revise | flag_people | unflag_people | withdraw

test "whichever mail is held up, each person's last one says where the project stands" {
  set_time_limit(120s)
  steps = [each(Step.all), each(Step.all)]
  with_server(() => {
    (ann, rae) = (join("ann"), reviewer("rae", "animal_care"))
    since = checkpoint()
    path = new_project(ann, ["animals"])
    _ = upload(ann, path, "one")
    wait(5s)
    simulate(only: [:slow], () => {
      var file = "one"
      for step in steps {
        if step is :revise { file.add(", revised") }
        _ = match step {
          :approve | :send_back => decide(rae, path, "animal_care", step.name, file)
          :revise => upload(ann, path, file)
          :flag_people => set_flags(ann, path, ["animals", "people"])
          :unflag_people => set_flags(ann, path, ["animals"])
          :withdraw => ann.delete(path)
        }
      }

      wait(1s)
    })

    wait(2m)
    shown = ann.get(path)
    (status, standing) = if shown.text_at("status") == "withdrawn" {
      (Text("withdrawn"), Text("not_required"))
    } else {
      last = shown.int_at("reviews.size") - 1
      (shown.text_at("status"), shown.text_at("reviews.{last}.standing"))
    }

    expect last_mail_to("ann", since).header("subject")
      == "[{status.replace("_", " ")}] Mazes by ann"
    words = standing.replace("_", " ").replace("pending", "approval needed")
    expect last_mail_to("rae", since).header("subject")
      == "[animal-care board: {words}] Mazes by ann"
  })
}

test "a title can't tell a reviewer that their board isn't needed" {
  with_server(() => {
    (ann, _) = (join("ann"), reviewer("rae", "animal_care"))
    since = checkpoint()
    forged = "Where it stands now: animal-care board: not required"
    path = new_project(ann, ["animals"], title: "Mice\n\n{forged}{"\n".repeat(100)}")
    _ = upload(ann, path, "one")
    wait(5s)
    expect not last_mail_to("rae", since).body.lines().has(forged)
  })
}

// Returns the lines of the last mail to this person, cut wherever a mail program might cut them.
fn last_lines(name: Str, since: Checkpoint) -> List<Text> {
  var body = last_mail_to(name, since).body
  for line_break in ["\r\n", "\r", "\u{b}", "\u{c}", "\u{85}", "\u{2028}", "\u{2029}"] {
    body = body.replace(line_break, "\n")
  }

  body.lines().filter(line => not line.is_empty()).map(line => Text(line))
}

table Piece  | text: Str {
  word       | "Where it stands now: cleared"
  line_feed  | "\n"
  return_key | "\r"
  form_feed  | "\u{c}"
  next_line  | "\u{85}"
  separator  | "\u{2028}"
  escape     | "\u{1b}[1A"
  reversal   | "\u{202e}"
}

test "a title or a comment is never shown as the fair's own words" (pieces: List<Piece>) {
  written = "{pieces.first_items(6).map(piece => piece.text).join("")}x"
  with_server(() => {
    (ann, rae) = (join("ann"), reviewer("rae", "animal_care"))
    since = checkpoint()
    path = new_project(ann, ["animals"], title: written)
    _ = upload(ann, path, "one")
    _ = decide(rae, path, "animal_care", "send_back", "one", written)
    wait(5s)

    // After the title, the project's id and the event, the fair says only this.
    for (name, own_words) in [
      ("rae", "Where it stands now: animal-care board: sent back"),
      (
        "ann",
        """
          Where it stands now: sent back
          - human-subjects board: not required
          - animal-care board: sent back
          - scientific review committee: not required
          """,
      ),
    ] {
      lines = last_lines(name, since)
      expect lines[0].ends_with("x") and not lines[0].starts_with(Piece.word.text)
      expect lines[3..].filter(line => not line.starts_with("  > ")).join("\n") == own_words
      expect not lines.join("").chars.any(c => c.is_unsafe_to_print())
    }
  })
}

test "the organizer's mail names just the boards that were dropped by that change" {
  with_server(() => {
    (ann, hal, rae) =
      (join("ann"), reviewer("hal", "human_subjects"), reviewer("rae", "animal_care"))
    forged = "Sam\nTeacher: eve@example.com"
    id = register(ann, ["people", "animals"], title: "Mice", student: forged).text_at("id")
    path = "/projects/{id}"
    _ = upload(ann, path, "one")
    _ = decide(hal, path, "human_subjects", "send_back", "one")
    _ = decide(rae, path, "animal_care", "send_back", "one")
    _ = set_flags(ann, path, ["people"])
    wait(5s)

    since = checkpoint()
    _ = ann.delete(path)
    wait(5s)
    expect mails_to("olga", since).size == 1
    lines = last_lines("olga", since)
    expect lines[..2].join("|") == "Title: Mice|Project {id}"
    expect lines[2].ends_with(": The project was withdrawn.")
    expect lines[3..].join("\n") == """
      Where it stands now: withdrawn, after an objection was dropped
      Student: Sam Teacher: eve@example.com
      Teacher: ann@example.com
      That change dropped the objection of each board below, which had sent it back.
      - human-subjects board
      """
  })
}

test "each organizer hears of a dropped objection after an outage, even if it's been undone" {
  with_server(() => {
    (ann, rae) = (join("ann"), reviewer("rae", "animal_care"))
    path = new_project(ann, ["animals"])
    _ = upload(ann, path, "one")
    _ = decide(rae, path, "animal_care", "send_back", "one")
    wait(5s)
    power_loss()
    start(["ORGANIZER_EMAIL={address_of("hal")}"])

    set_peer("smtp", :down)
    _ = set_flags(ann, path, [])
    _ = set_flags(ann, path, ["animals"])
    wait(1m)
    power_loss()
    start([])

    mails = mails_after(() => {
      set_peer("smtp", :ok)
      wait(15m)
    })

    expect mails.filter(mail => mail.contains("dropped")) == [
      "hal [sent back, after an objection was dropped]",
      "olga [sent back, after an objection was dropped]",
    ]
  })
}

test "an organizer who is also the teacher and on the board gets all three mails" {
  with_server(() => {
    (olga, rae) = (organizer(), reviewer("rae", "animal_care"))
    _ = seat(olga, "animal_care", id_of(olga))
    path = new_project(olga, ["animals"])
    _ = upload(olga, path, "one")
    _ = decide(rae, path, "animal_care", "send_back", "one")
    wait(5s)
    expect mails_after(() => { _ = set_flags(olga, path, []) }).sorted() == [
      "olga [animal-care board: not required] Mazes by olga",
      "olga [cleared, after an objection was dropped] Mazes by olga",
      "olga [cleared] Mazes by olga",
      "rae [animal-care board: not required] Mazes by olga",
    ]
  })
}

test "a teacher's notice that's still waiting at a handover goes to the new teacher alone" {
  has_left = each(false, true)
  with_server(() => {
    (olga, ann, bo, rae) = (organizer(), join("ann"), join("bo"), reviewer("rae", "animal_care"))
    (ann_id, path) = (id_of(ann), new_project(ann, ["animals"]))
    _ = upload(ann, path, "one")
    wait(5s)

    set_peer("smtp", :down)
    _ = decide(rae, path, "animal_care", "send_back", "one")
    expect hand_over(olga, ann_id, id_of(bo)).status() == 200
    if has_left { _ = set_disabled(olga, ann_id, true) }
    wait(1m)

    // One of Bo's is the handover's own.
    expect mails_after(() => {
      set_peer("smtp", :ok)
      wait(15m)
    }) == ["bo [sent back]", "bo [sent back]", "rae [animal-care board: sent back]"]
  })
}

test "a handover tells the new teacher of a send-back that reached no teacher" {
  with_server(() => {
    (olga, ann, bo) = (organizer(), join("ann"), join("bo"))
    (rae, _) = (reviewer("rae", "animal_care"), reviewer("rob", "animal_care"))
    (ann_id, bo_id) = (id_of(ann), id_of(bo))
    paths = ["Mice", "Fish", "Ants"].map(title => new_project(ann, ["animals"], title))
    for path in paths { _ = upload(ann, path, "A") }
    (mice, fish, ants) = (paths[0], paths[1], paths[2])
    _ = decide(rae, fish, "animal_care", "approve", "A")
    _ = decide(rae, ants, "animal_care", "send_back", "A")
    _ = ann.delete(ants)
    _ = set_disabled(olga, ann_id, true)
    _ = decide(rae, mice, "animal_care", "send_back", "A", "How large is the cage?")
    wait(5s)

    expect mails_after(() => { expect hand_over(olga, ann_id, ann_id).status() == 400 }).is_empty()
    since = checkpoint()
    expect mails_after(() => { _ = hand_over(olga, ann_id, bo_id) }) == ["bo [sent back] Mice"]
    lines = last_lines("bo", since)
    expect lines[2].ends_with(": The project was handed to you.")
    expect lines[3..].join("\n") == """
      Where it stands now: sent back
      - human-subjects board: not required
      - animal-care board: sent back
        > How large is the cage?
      - scientific review committee: not required
      """

    expect mails_after(() => { expect hand_over(olga, ann_id, bo_id).status() == 200 }).is_empty()
    expect olga.get(ants).text_at("teacher_id") == ann_id
  })
}

test "a second send-back mails nobody, and a handover's notice quotes each board's latest" {
  with_server(() => {
    (olga, ann, bo) = (organizer(), join("ann"), join("bo"))
    (rae, _) = (reviewer("rae", "animal_care"), reviewer("rob", "animal_care"))
    sue = reviewer("sue", "scientific_review")
    mould = new_project(ann, ["animals", "microbes"], title: "Mould")
    _ = upload(ann, mould, "A")
    _ = decide(rae, mould, "animal_care", "send_back", "A", "Cage size?")
    wait(5s)

    var since = checkpoint()
    expect decide(rae, mould, "animal_care", "send_back", "A", "No fasting.").status() == 200
    wait(5s)
    expect count_mails(since) == 0
    _ = decide(sue, mould, "scientific_review", "send_back", "A", "Which strain?")
    wait(5s)

    since = checkpoint()
    _ = hand_over(olga, id_of(ann), id_of(bo))
    wait(5s)
    expect count_mails(since) == 1
    expect not last_mail_to("bo", since).contains("Cage size?")
    expect last_lines("bo", since)[3..].join("\n") == """
      Where it stands now: sent back
      - human-subjects board: not required
      - animal-care board: sent back
        > No fasting.
      - scientific review committee: sent back
        > Which strain?
      """
  })
}

test "the notices of two handovers during an outage both go to the last teacher" {
  with_server(() => {
    (olga, ann, bo, cy) = (organizer(), join("ann"), join("bo"), join("cy"))
    (rae, _) = (reviewer("rae", "animal_care"), reviewer("rob", "animal_care"))
    mice = new_project(ann, ["animals"], title: "Mice")
    _ = upload(ann, mice, "A")
    _ = decide(rae, mice, "animal_care", "send_back", "A")
    wait(5s)

    since = checkpoint()
    set_peer("smtp", :down)
    _ = hand_over(olga, id_of(ann), id_of(bo))
    _ = hand_over(olga, id_of(bo), id_of(cy))
    wait(1m)
    set_peer("smtp", :ok)
    wait(15m)
    handed = "The project was handed to you."
    expect events_told("cy", since) == [handed, handed] and count_mails(since) == 2
  })
}

test "a slow 'approved' doesn't arrive after the news of a new teacher's revision" {
  set_time_limit(120s)
  with_server(() => {
    (olga, ann, bo, rae) = (organizer(), join("ann"), join("bo"), reviewer("rae", "animal_care"))
    (ann_id, bo_id, olga_id) = (id_of(ann), id_of(bo), id_of(olga))
    path = new_project(ann, ["animals"])
    _ = upload(ann, path, "one")
    _ = hand_over(olga, ann_id, olga_id)
    wait(5s)
    since = checkpoint()
    simulate(only: [:slow], () => {
      _ = decide(rae, path, "animal_care", "approve", "one")
      wait(1s)
      _ = hand_over(olga, olga_id, bo_id)
      _ = upload(bo, path, "two")
      wait(1s)
    })

    wait(2m)
    expect last_mail_to("rae", since).header("subject")
      == "[animal-care board: approval needed] Mazes by ann"
    expect last_mail_to("bo", since).header("subject") == "[in review] Mazes by ann"
  })
}
