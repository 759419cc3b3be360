// Whole histories of a project, through the real routes: generated ones against a plain model, and
// one with crashes and a failing disk.
import server/scenarios { checkpoint, kill, start, wait }
import ./helpers {
  decide, hash_of, join, new_project, pdf, reviewer, set_flags, upload, with_server,
}

with scenarios

// The model is written from the spec's words, and shares nothing with the server.
type Flag = people | animals | chemicals | microbes
type Panel = human_subjects | animal_care | scientific_review
type Plan = one | two
type Step = toggle(Flag) | revise(Plan) | approve(Panel, Plan) | send_back(Panel) | restart

data Model { flags: Set<Flag>, plan: Plan, approvals: Set<Panel> = Set() }

fn Model.required(self) -> List<Panel> {
  var panels = List<Panel>()
  if @flags.has(:people) { panels.push(:human_subjects) }
  if @flags.has(:animals) { panels.push(:animal_care) }
  if @flags.has(:chemicals) or @flags.has(:microbes) { panels.push(:scientific_review) }
  panels
}

fn Model.needed(self) -> List<Panel> { @required().filter(panel => not @approvals.has(panel)) }

test "after any steps, the server agrees with the model on what's cleared and who's mailed" (
  flags: List<Flag>,
  steps: List<Step>,
) {
  set_time_limit(120s)
  with_server(() => {
    ann = join("ann")
    reviewers = Panel.all.map(panel => reviewer(panel.name, panel.name))
    path = new_project(ann, flags.map(flag => flag.name))
    _ = upload(ann, path, "one")
    wait(1s)
    var model = Model { flags: Set.of(flags), plan: :one }

    for step in steps {
      (since, earlier) = (checkpoint(), copy model)
      match step {
        :toggle(flag) => {
          if not model.flags.swap_remove(flag) { model.flags.add(flag) }
          expect set_flags(ann, path, model.flags.map(ticked => ticked.name)).status() == 200
        }
        :revise(plan) => {
          if plan != model.plan { model = Model { flags: model.flags, plan } }
          expect upload(ann, path, plan.name).status() == 200
        }
        :approve(panel, plan) => {
          expected = if not model.required().has(panel) {
            404
          } else if plan != model.plan {
            409
          } else {
            200
          }

          if expected == 200 { model.approvals.add(panel) }
          expect decide(reviewers[Int(panel)], path, panel.name, "approve", plan.name).status()
            == expected
        }
        :send_back(panel) => {
          expected = if model.required().has(panel) { 200 } else { 404 }
          if expected == 200 { model.approvals.swap_remove(panel) }
          expect decide(reviewers[Int(panel)], path, panel.name, "send_back", model.plan.name)
              .status()
            == expected
        }
        :restart => {
          kill()
          start([])
        }
      }

      expect (ann.get(path).text_at("status") == "cleared") == model.needed().is_empty()
      wait(1s)
      for panel in Panel.all {
        was_mailed = not since.outgoing_calls("MAIL {panel.name}@example.com").is_empty()
        if earlier.needed().has(panel) != model.needed().has(panel) {
          expect was_mailed and since.outgoing_calls("MAIL ann@example.com").size == 1
        }

        if not earlier.required().has(panel) and not model.required().has(panel) {
          expect not was_mailed
        }
      }
    }
  })
}

test "whatever fails, a revision is saved whole, with its revocation and its mail, or not at all" {
  set_time_limit(120s)
  with_server(() => {
    (ann, rae) = (join("ann"), reviewer("rae", "animal_care"))
    path = new_project(ann, ["animals"])
    _ = upload(ann, path, "one")
    _ = decide(rae, path, "animal_care", "approve", "one")
    wait(5s)
    since = checkpoint()
    reply = simulate(() => upload(ann, path, "two"))

    // An upload whose connection broke may still be on its way to a slow disk.
    wait(1m)
    saved = ann.get(path)
    is_revised = saved.text_at("protocol.sha256") == hash_of("two")
    if reply.end is :status(200) { expect is_revised }
    expect saved.text_at("status") == if is_revised { "in_review" } else { "cleared" }
    expect ann.get(saved.text_at("protocol.url")).body
      == pdf(if is_revised { "two" } else { "one" })
    expect rae.get("/boards/animal_care/queue").int_at("items.size")
      == if is_revised { 1 } else { 0 }

    wait(30m, jumps: 10)
    for name in ["ann", "rae"] {
      expect since.outgoing_calls("MAIL {name}@example.com").is_empty() == not is_revised
    }
  })
}
