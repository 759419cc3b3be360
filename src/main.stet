// The safety review of a science fair. NOTES.md lists the rules that must always hold.

import cores
import settings
import smtp
import system
import server/attachments
import server/auth
import server/config
import server/http
import server/mail
import server/members
import server/saved_state
import server/saved_state_disk
import ./accounts
import ./boards
import ./handovers
import ./notices
import ./projects
import ./protocols
import ./reviews
import ./state { database, organizer_role }

const store_options: saved_state.Options = saved_state.Options {
  members: members.Options { names: :emails },
  files: attachments.Options { max_bytes_per_owner: 10 << 30 },
}

fn add_routes(edit router: http.Router<Text>, sender: smtp.Address) {
  accounts.add_routes(edit router)
  boards.add_routes(edit router)
  handovers.add_routes(edit router)
  projects.add_routes(edit router)
  protocols.add_routes(edit router)
  reviews.add_routes(edit router)
  router.health("/healthz", () => true)
  router.background(() => accounts.mail_codes(sender.as_str()))
  router.background(() => notices.send_queued(mail_relay(), sender))
}

fn sign_in(request: http.SignInRequest) -> auth.SignIn<Text> {
  members.identify_caller(request, database.members())
}

// A hosted relay needs a login, and one inside the school's network may not.
fn mail_relay() -> mail.Relay {
  relay = mail.relay("SMTP")
  if settings.has("SMTP_LOGIN") { relay.with_login_from_env("SMTP_LOGIN") } else { relay }
}

pub fn main() {
  system.private_file_modes()  // so that this machine's other users can't read what it saves
  host = settings.host("HOST") else "127.0.0.1"
  port = settings.port("PORT") else 8080
  sender = settings.parsed("MAIL_FROM", smtp.Address.parse, "an email address")
    else fail settings.invalid("MAIL_FROM", "it isn't set")

  http_config = http.Config {
    max_body: 65_536,
    staff_role: organizer_role,
    logged_params: ["id", "board"],  // The log shows these for each write.
  }

  // Check the settings first, since opening the data may upgrade it, and that can't be undone.
  http_config.validate(host)
  _ = mail_relay()
  _ = settings.parsed("ORGANIZER_EMAIL", smtp.Address.parse_international, "an email address")
  running_with = accounts.RunningWith { address: "{settings.text("ORGANIZER_EMAIL") else ""}" }
  with saved_state.Store = saved_state_disk.open(database, store_options) {
    members.add_admin_from_env("ORGANIZER_EMAIL", "ORGANIZER_PASSWORD", database, organizer_role)

    // Up to four cores serve requests. They share the store, and each has its own relay.
    cores.each(config.core_count(port), _ => {
      with mail.Transport = mail_relay(), settings.Given = settings.give(running_with) {
        http.serve(
          host,
          port,
          http_config,
          sign_in,
          http.coded_errors,
          router => add_routes(edit router, sender),
          store: database.upkeep(),
        )
      }
    })
  }
}
