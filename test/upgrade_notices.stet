// Starts the built server on data that was saved with a notice of each kind still waiting, when all
// three kinds had one shape.
//
// That release wrote old-notices/. Rae and Rob sit on the animal-care board. Ann registered "Mice"
// with `animals` and uploaded a PDF, which Rae sent back. The relay then went down, and Ann
// unticked the flag.
import exec
import io
import tasks
import ./built { start, unpack, wait_for_mails }

const old_data = embed "old-notices/"
const event = "The project's hazard flags were changed."

// Each mail's address and subject, as the log has them.
const due: List<Text> = [
  `"ann@example.com": "[cleared] Mice"`,
  `"olga@example.com": "[cleared, after an objection was dropped] Mice"`,
  `"rae@example.com": "[animal-care board: not required] Mice"`,
  `"rob@example.com": "[animal-care board: not required] Mice"`,
]

fn main() {
  unpack(old_data)
  server = start()
  wait_for_mails(event, due.size)

  // Any mail that isn't due gets time to show itself.
  _ = tasks.sleep(2s)
  _ = exec.stop(server, :term, 10s)

  log = io.read_text("server.log")
  sent =
    log.lines().filter_map(line => line.cut_text("mail: not sent, to ").1.map(mail => Text(mail)))
  if sent.sorted() != due or log.count(event) != due.size {
    panic("the waiting notices weren't each sent once")
  }
}
