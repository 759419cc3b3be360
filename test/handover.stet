// Runs the largest handover through the built server. It has a teacher's most projects, each with
// the longest names, and the longest comment from every board. Each is sent back, so each is
// mailed.
import exec
import settings
import web
import ./built {
  Project, decide, hand_over, history, invite, join, largest_registration, log_in, most_projects,
  project_of, seat, start, wait_for_mails, upload,
}

const boards: List<Text> = ["human_subjects", "animal_care", "scientific_review"]

fn add_largest_project(teacher: web.Client, reviewer: web.Client) -> Text {
  new = largest_registration(["people", "animals", "microbes"])
  id = teacher.post_json<Project>("/projects", new).id
  if upload(teacher, id, "%PDF-1.7\n") != 200 { panic("a protocol was refused") }

  (project, comment) = (project_of(teacher, id), "🐁".repeat(4_000))
  for board in boards {
    if decide(reviewer, project, board, "send_back", comment) != (200, none) {
      panic("a send-back was refused")
    }
  }

  id
}

fn main() {
  url = settings.url("URL") else panic("URL isn't set")
  var server = start()
  olga = log_in(url, "olga@example.com")
  (ann_id, ann) = join(url, olga, "ann@example.com")
  (rae_id, rae) = join(url, olga, "rae@example.com")
  for board in boards { seat(olga, board, rae_id) }

  var ids = List<Text>()
  for _ in 0..most_projects { ids.push(add_largest_project(ann, rae)) }

  bo_id = invite(olga, "bo@example.com")
  if hand_over(olga, ann_id, bo_id) != ids { panic("the projects didn't all move, oldest first") }

  _ = exec.stop(server, :kill, 0s)
  server = start()
  for id in ids {
    project = project_of(olga, id)
    if project.teacher_id != bo_id or project.status != "sent_back" {
      panic("a project isn't as it was handed over")
    }

    entries = history(olga, id)
    if entries.size != 6 or entries[5].kind != "handed_over" { panic("a handover's entry is lost") }
  }

  // The kill may have had one sent twice.
  wait_for_mails("was handed to you", most_projects)
  _ = exec.stop(server, :term, 10s)
}
