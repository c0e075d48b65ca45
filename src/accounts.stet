// Signing up, logging in, changing a password, and giving people their roles.
import error
import json { Json }
import unicode
import server/account
import server/http { Anyone, NoLimit, Request, Response, SignedIn, Staff }
import server/members
import server/verbs { Verbs }
import ./access { Role }
import ./names { Name }
import ./pages { Page, PageQuery }
import ./state { database }

pub fn add_routes(edit router: http.Router<Text>) {
  router.write("POST /logout", log_out)
  router.read("GET /people", list_people)
  router.write("PUT /people/:name/role", set_role)

  // These hash a password, so they get a longer time limit.
  router.with(members.slow, group => {
    group.write("POST /join", join)
    group.write("POST /login", log_in)
    group.write("POST /password", change_password)
  })
}

// server/members limits these two itself. Give any other route that lets anyone write a rate limit
// (`stet doc http.Limit`).
fn join(_: Anyone<NoLimit>, request: Request) -> Response {
  error.check(
    has_plain_name(request),
    "A name is 1 to 64 ASCII letters, digits, dots, hyphens or underscores, and doesn't begin with a dot.",
    code: "bad_name",
  )
  members.sign_up_by_name(request, database)
}

// An admin could be fooled by a look-alike letter, or by an email address that isn't the person's.
fn has_plain_name(request: Request) -> Bool {
  name = account.text_if_sent(request, "name") catch e {
    // It was sent, but has a NUL or isn't well-formed text.
    if error.field_of(e) == "name" { return false }
    fail e
  }

  Name.of(error.check_field("name", name, "is missing").lower_ascii()) is not none
}

fn log_in(_: Anyone<NoLimit>, request: Request) -> Response {
  members.log_in_by_name(request, database)
}

fn log_out(caller: SignedIn<Text>, request: Request) -> Response {
  members.log_out(request, caller, database)
}

fn change_password(caller: SignedIn<Text>, request: Request) -> Response {
  old_password = account.password_in(request, "old_password")
  new_password = account.password_in(request, "new_password")

  // server/members applies this rule only to a sign-up.
  name = error.found(database.members().get(caller.id)).name
  error.check(
    not new_password_matches(request, name),
    "The password can't be the name that you sign in with.",
    code: "bad_password",
  )
  members.new_password(
    request,
    caller,
    old_password,
    new_password,
    database,
    (_, member) => member.to_response(),
  )
}

// A Password can't be compared, so this reads it again as text. That fails only if it has a NUL,
// which no name does.
fn new_password_matches(request: Request, name: Str) -> Bool {
  password = account.text_in(request, "new_password") catch _ { return false }
  unicode.nfc(unicode.lower(password)) == unicode.nfc(unicode.lower(name))
}

data Person is Json { name: Text, role: Role }
data NewRole is Json { role: Role }

fn list_people(_: Staff<Text>, query: PageQuery) -> Page<Person> {
  page = database.members().list(query.from, query.limit)
  items =
    page.items.map(member => Person { name: member.name, role: access.role_with_rank(member.role) })
  Page { items, next: page.next }
}

fn set_role(admin: Staff<Text>, request: Request, name: Str, new: NewRole) -> Response {
  database.write(request, admin, (_, tx) => {
    member = error.found(tx.members.by_name(name))

    // This leaves the caller an admin, since the store refuses a write by one who has been lowered.
    if member.id == tx.user_id { fail error.forbidden(code: "outranked") }
    members.set_role(edit tx, member.id, new.role.rank, members.allowed_by_app(), database)
    http.json_of(200, Person { name: member.name, role: new.role })
  })
}
