import server/scenarios { becomes_true, count_files_containing, wait }
import ./helpers { hash_of, join, new_project, organizer, pdf, with_server }

with scenarios

test "a protocol is downloaded by its hash, until a revision replaces it" {
  with_server(() => {
    ann = join("ann")
    path = new_project(ann, ["people"])
    first = helpers.upload(ann, path, "first plan")
    expect first.text_at("protocol.sha256") == hash_of("first plan")
    download = ann.get(first.text_at("protocol.url"))
    expect download.body == pdf("first plan")
    expect download.header("content-type") == "application/pdf"
    expect count_files_containing("first plan") == 1

    second = helpers.upload(ann, path, "second plan")
    expect ann.get(second.text_at("protocol.url")).body == pdf("second plan")
    expect ann.get(first.text_at("protocol.url")).status() == 404
    expect becomes_true(5m, () => count_files_containing("first plan") == 0)
  })
}

test "sending the same file again changes nothing" {
  with_server(() => {
    ann = join("ann")
    path = new_project(ann, ["people"])
    first = helpers.upload(ann, path, "plan")
    wait(5s)
    expect helpers.upload(ann, path, "plan").body == first.body
    wait(1m)
    expect ann.get(first.text_at("protocol.url")).body == pdf("plan")
  })
}

test "a file that isn't a PDF is refused, whatever it's said to be" {
  with_server(() => {
    ann = join("ann")
    path = new_project(ann, ["people"])
    mislabeler = ann.with_header("content-type", "application/pdf")
    for body in ["", "%PD", "<html>%PDF-1.7", "GIF89a......"] {
      expect mislabeler.call_with_bytes("PUT", "{path}/protocol", body).status() == 415
    }

    expect ann.get(path).json_at("protocol") == "null"
  })
}

test "only its teacher uploads a protocol, and other teachers can't read it" {
  with_server(() => {
    (olga, ann, bo) = (organizer(), join("ann"), join("bo"))
    path = new_project(ann, ["people"])
    url = helpers.upload(ann, path, "plan").text_at("protocol.url")
    expect helpers.upload(bo, path, "other").status() == 404
    expect helpers.upload(olga, path, "other").status() == 403
    expect bo.get(url).status() == 404
    expect olga.get(url).body == pdf("plan")
  })
}
