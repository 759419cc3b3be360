// Uploading and downloading a project's protocol.
import error
import server/attachments { File }
import server/http { Request, SignedIn }
import server/rules
import server/verbs { Verbs }
import ./project { Project }
import ./state { check_still_visible, database }
import ./views

const max_protocol_bytes = 25 << 20

pub fn add_routes(edit router: http.Router<Text>) {
  router.stream("GET /projects/:id/protocol/:sha256", download)
  router.with(http.Options { max_body: max_protocol_bytes, stream_body: true }, group => {
    group.write_stream("PUT /projects/:id/protocol", upload)
  })
}

fn upload(caller: SignedIn<Text>, edit out: http.Stream, id: Str, request: Request) {
  check_still_visible(request, caller, id)
  attachments.receive_only(
    [:pdf],
    request,
    rules.caller(caller),
    database.upload_folder(),
    max_protocol_bytes,
    edit out,
    database,
    (state, tx) => state.own_project(caller, tx, id).teacher_id,
    (state, tx, file, _) => {
      claim before Project.upload(_, kept, _) { kept == file }

      var project = state.own_project(caller, tx, id)
      project.upload(file, tx.now)
      state.save_upload(tx, id, project)
      http.json_of(200, views.of_project(id, project))
    },
  )
}

// The address has the hash, so that the hash a reviewer decides on is that of the file they read,
// however uploads fall between their requests.
fn download(caller: SignedIn<Text>, edit out: http.Stream, id: Str, sha256: Str, request: Request) {
  claim before attachments.send(_, _, file) { file.sha256 == sha256 }

  var file = find_file(caller, id, sha256, request)
  loop {
    if file.sha256 != sha256 { panic("a file is kept under its own hash") }
    folder = database.upload_folder()
    attachments.send(request, folder, file, "application/pdf", "protocol.pdf", edit out) catch e {
      if out.status() != 0 { fail e }

      // An upload of the same file may have replaced this copy before it was opened.
      newer = find_file(caller, id, sha256, request)
      if newer == file { fail e }
      file = newer
      continue
    }

    return
  }
}

fn find_file(caller: SignedIn<Text>, id: Str, sha256: Str, request: Request) -> File {
  error.found(database.read(request, state => state.file_for(caller, id, sha256)))
}
