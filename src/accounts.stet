// Logging in, and the organizer's list of people. Nobody joins by themselves. The organizer invites
// each teacher and reviewer, who then chooses a password with a mailed code.
import error
import json { Json }
import settings
import smtp
import server/account
import server/http { Anyone, Created, NoLimit, Reply, Request, Response, SignedIn, Staff }
import server/members { Member }
import server/password_reset
import server/verbs { Verbs }
import ./state { database, organizer_role }
import ./views { Page, Paging }

pub fn add_routes(edit router: http.Router<Text>) {
  router.write("POST /logout", log_out)
  router.write("POST /forgot", request_code)
  router.read("GET /people", list_people)
  router.write("POST /people", invite)
  router.write("PATCH /people/:id", set_disabled)

  // These hash a password, so they get a longer time limit.
  router.with(members.slow, group => {
    group.write("POST /login", log_in)
    group.write("POST /password", choose_password)
  })
}

// Mails invitations and reset codes until the server stops.
pub fn mail_codes(sender: Str) {
  password_reset.mail_codes(
    sender,
    database,
    code => "Use this code to choose your password for the science fair's safety review:\n\n{code}",
    subject: "Choose your password",
  )
}

// The library limits the rate of these three public routes itself.
fn log_in(_: Anyone<NoLimit>, request: Request) -> Response {
  members.log_in_by_name(request, database)
}

fn request_code(_: Anyone<NoLimit>, request: Request) -> Response {
  password_reset.request_code(request, account.text_in(request, "name"), database)
  http.empty(202)
}

fn choose_password(_: Anyone<NoLimit>, request: Request) -> Response {
  (code, password) = (account.text_in(request, "code"), account.password_in(request))
  password_reset.finish(request, code, password, database, (_, _) => http.empty(204))
}

fn log_out(caller: SignedIn<Text>, request: Request) -> Response {
  members.log_out(request, caller, database)
}

data Person is Json { id: Text, name: Text, is_organizer: Bool, invited: Bool, disabled: Bool }

fn person_of(member: Member) -> Person {
  Person {
    id: member.id,
    name: member.name,
    is_organizer: member.role >= organizer_role,
    invited: member.invited,
    disabled: member.disabled,
  }
}

fn list_people(_: Staff<Text>, paging: Paging) -> Page<Person> {
  page = database.members().list(paging.from, paging.limit)
  Page { items: page.items.map(person_of), next: page.next }
}

data Invitation is Json { name: Text }

fn invite(organizer: Staff<Text>, request: Request, invitation: Invitation) -> Response {
  database.write(request, organizer, (_, tx) => {
    member = password_reset.invite(edit tx, invitation.name, members.as_staff(organizer), database)

    // The library allows some names that it won't mail, such as a%b@example.com.
    if smtp.Address.parse_international(member.name) is none {
      fail error.bad_request("that address can't be mailed", code: "bad_name")
    }

    Created(person_of(member)).respond()
  })
}

data Access is Json { disabled: Bool }

// What's in ORGANIZER_EMAIL, or "" if it isn't set.
pub data RunningWith { address: Text }

fn set_disabled(organizer: Staff<Text>, request: Request, id: Str, access: Access) -> Response {
  address = settings.Given<RunningWith>.get().address
  database.write(request, organizer, (_, tx) => {
    // Organizers share one role, and staff's own permission covers only those below it.
    is_over_them = tx.members.by_name(address)?.id == tx.user_id and id != tx.user_id
    permission = if is_over_them { members.allowed_by_app() } else { members.as_staff(organizer) }
    if access.disabled {
      members.disable(edit tx, id, permission, database)
    } else {
      members.enable(edit tx, id, permission, database)
    }

    http.json_of(200, person_of(error.found(tx.members.get(id))))
  })
}
