import server/scenarios { count_files_containing, wait }
import ./helpers { hash_of, join, new_project, organizer, pdf, url_of, with_server }

with scenarios

test "a protocol is downloaded by its hash, even after a revision replaces it" {
  with_server(() => {
    ann = join("ann")
    path = new_project(ann, ["people"])
    first = helpers.upload(ann, path, "first plan")
    expect first.text_at("protocol.sha256") == hash_of("first plan")
    download = ann.get(first.text_at("protocol.url"))
    expect download.body == pdf("first plan")
    expect download.header("content-type") == "application/pdf"
    expect count_files_containing("first plan") == 1

    second = helpers.upload(ann, path, "second plan")
    expect ann.get(second.text_at("protocol.url")).body == pdf("second plan")
    wait(5m)
    expect ann.get(first.text_at("protocol.url")).body == pdf("first plan")
  })
}

test "going back and forth between two files keeps one copy of each" {
  with_server(() => {
    ann = join("ann")
    path = new_project(ann, ["people"])
    for _ in 0..3 {
      for text in ["first plan", "second plan"] {
        expect helpers.upload(ann, path, text).text_at("protocol.sha256") == hash_of(text)
      }
    }

    wait(5m)
    for text in ["first plan", "second plan"] {
      expect count_files_containing(text) == 1
      expect ann.get(url_of(path, text)).body == pdf(text)
    }
  })
}

test "a project serves no other project's files, even if they have the same teacher" {
  with_server(() => {
    (olga, ann, bo) = (organizer(), join("ann"), join("bo"))
    (mice, fish) = (new_project(ann, []), new_project(ann, []))
    _ = helpers.upload(bo, new_project(bo, []), "beans")
    _ = helpers.upload(ann, mice, "mice")
    for text in ["earlier", "current"] { _ = helpers.upload(ann, fish, text) }
    for text in ["earlier", "current", "beans", "never sent"] {
      for person in [ann, olga] { expect person.get(url_of(mice, text)).status() == 404 }
    }
  })
}

test "sending the same file again changes nothing" {
  with_server(() => {
    ann = join("ann")
    path = new_project(ann, ["people"])
    first = helpers.upload(ann, path, "plan")
    wait(5s)
    expect helpers.upload(ann, path, "plan").body == first.body
    wait(1m)
    expect ann.get(first.text_at("protocol.url")).body == pdf("plan")
  })
}

test "a file that isn't a PDF is refused, whatever it's said to be" {
  with_server(() => {
    ann = join("ann")
    path = new_project(ann, ["people"])
    mislabeler = ann.with_header("content-type", "application/pdf")
    for body in ["", "%PD", "<html>%PDF-1.7", "GIF89a......"] {
      expect mislabeler.call_with_bytes("PUT", "{path}/protocol", body).status() == 415
    }

    expect ann.get(path).json_at("protocol") == "null"
  })
}

test "only its teacher uploads a protocol, and other teachers can't read it" {
  with_server(() => {
    (olga, ann, bo) = (organizer(), join("ann"), join("bo"))
    path = new_project(ann, ["people"])
    url = helpers.upload(ann, path, "plan").text_at("protocol.url")
    expect helpers.upload(bo, path, "other").status() == 404
    expect helpers.upload(olga, path, "other").status() == 403
    expect bo.get(url).status() == 404
    expect olga.get(url).body == pdf("plan")
  })
}
