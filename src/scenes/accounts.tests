// Names, sessions, passwords and roles.
import json
import tasks
import server/scenarios {
  Reply, TestClient, anonymous, as_user, count_writes_containing, kill, start,
}
import /src/access { Role }
import /src/samples { wifi }
import ./helpers {
  admin, change_password, hire, log_in, refusal, restart_after_power_loss, set_role, sign_up,
  with_server,
}

with scenarios

fn send_login(path: Str, name: Str, password: Str) -> Reply {
  anonymous().post(path, json.object().put("name", name).put("password", password).finish())
}

// ## Names

test "a new name is plain ASCII, and differs from the others by more than its case" {
  with_server(() => {
    bad: List<Text> = [
      "\u{430}da",
      "\u{212a}im",
      "Zoë",
      "a da",
      ".ada",
      "ada\0",
      "",
      "a".repeat(65),
    ]
    for name in bad {
      expect refusal(send_login("/join", name, "a long password")) == (400, "bad_name")
    }

    expect refusal(anonymous().post("/join", `{"password":"a long password"}`))
      == (400, "bad_request")
    expect refusal(send_login("/join", "Ada", "a long password")) == (409, "taken")
    expect admin().get("/people").int_at("items.size") == 1

    good: List<Text> = ["Eli.Ng-2", "_", "-", "7", "a..", "Z".repeat(64)]
    for name in good {
      expect send_login("/join", name, "a long password").text_at("name") == name
    }
  })
}

test "an email address can't be a name, since nothing here could confirm it" {
  with_server(() => {
    expect anonymous().post("/join", "name=nick@example.com&password=a+long+one", :form).status()
      == 400
  })
}

test "an address with a full-width at sign can't be a name" {
  with_server(() => {
    expect anonymous()
        .post("/join", `{"name":"nick＠example.com","password":"a long one"}`)
        .status()
      == 400
  })
}

test "an account with a name that /join now refuses keeps working" {
  with_server(() => {
    kill()
    start(["ADMIN_NAME=Zoë", "ADMIN_PASSWORD=a long password"])  // This saves one as /join used to.
    login = send_login("/login", "Zoë", "a long password")
    zoe = as_user("zoe").with_login(login)
    expect set_role(admin(), "Zo%C3%AB", :engineer).status() == 200
    expect zoe.get("/clocks").status() == 200 and zoe.get("/people").status() == 403
    expect change_password(zoe, "a long password", "another long password").status() == 200
  })
}

// ## Sessions and passwords

test "logging out ends just that session" {
  with_server(() => {
    _ = hire("eli", :engineer)
    (first, second) = (log_in("eli"), log_in("eli"))
    expect first.post("/logout", "").status() == 204
    expect first.get("/clocks").status() == 401 and second.get("/clocks").status() == 200
  })
}

test "a new password ends every earlier token, and a refused one ends none" {
  with_server(() => {
    (sessions, ada) = ([hire("eli", :engineer), log_in("eli")], admin())
    (current, fresh) = ("eli password", "another long password")
    expect refusal(change_password(sessions[0], "a wrong one", fresh)) == (403, "bad_password")
    expect change_password(sessions[0], current, "short").status() == 400
    expect change_password(anonymous(), current, fresh).status() == 401
    for session in sessions { expect session.get("/clocks").status() == 200 }

    changed = change_password(sessions[0], current, fresh)
    expect changed.status() == 200
    if each(false, true) { restart_after_power_loss() }

    for session in sessions { expect session.get("/clocks").status() == 401 }
    expect as_user("eli").with_login(changed).get("/clocks").status() == 200
    expect ada.get("/clocks").status() == 200
    expect send_login("/login", "eli", current).status() == 401
    expect send_login("/login", "eli", fresh).status() == 200
    expect count_writes_containing(fresh) == 0
  })
}

test "a newcomer may change to just the passwords that they could have joined with" {
  with_server(() => {
    (name, longest) = ("Nicholas.Ng", "x".repeat(4_096))
    weak: List<Text> = ["", "7 chars", "iloveyou", "{longest}x", name, "nicholas.NG"]
    for password in weak { expect send_login("/join", name, password).status() == 400 }

    nick = sign_up(name)
    for password in weak {
      expect refusal(change_password(nick, "{name} password", password)) == (400, "bad_password")
    }

    password: Text = each("8 chars!", "with a \0 in it", "{name} ", longest)
    expect send_login("/join", "other", password).status() == 200
    expect change_password(nick, "{name} password", password).status() == 200
  })
}

test "a thief who logs in as the password is changed keeps no token" {
  with_server(() => {
    owner = hire("eli", :engineer)
    (changed, stolen) = simulate(
      only: [],
      () => tasks.all(
        () => change_password(owner, "eli password", "another long password"),
        () => send_login("/login", "eli", "eli password"),
      ),
    )

    expect changed.status() == 200
    last = if stolen.status() == 200 {
      as_user("thief").with_login(stolen).get("/clocks")
    } else {
      stolen
    }

    expect last.status() == 401
  })
}

// ## Roles

test "someone sees nothing until an admin gives them a role, or once it's taken away" {
  with_server(() => {
    (ada, lena, nick) = (admin(), hire("lena", :lead), sign_up("nick"))
    expect lena.put("/tasks/wifi", json.encode(wifi())).status() == 201
    expect anonymous().get("/tasks/wifi").status() == 401
    expect nick.get("/tasks/wifi").status() == 403
    expect set_role(lena, "nick", :engineer).status() == 403

    expect set_role(ada, "nick", :engineer).status() == 200
    expect ada.get("/people").json_at("items.2") == `{"name":"nick","role":"engineer"}`
    expect nick.get("/tasks/wifi").status() == 200

    expect set_role(ada, "nick", :newcomer).status() == 200
    expect nick.get("/tasks/wifi").status() == 403
  })
}

test "an admin lowers another for good, but can't set their own role" {
  with_server(() => {
    (ada, bob) = (admin(), hire("bob", :admin))
    for role in Role.all {
      for name in ["bob", "Bob"] {
        expect refusal(set_role(bob, name, role)) == (403, "outranked")
      }
    }

    expect set_role(bob, "ada", :newcomer).status() == 200
    expect ada.get("/people").status() == 403 and ada.get("/clocks").status() == 403

    kill()
    start([])
    expect bob.get("/people").json_at("items.0") == `{"name":"ada","role":"newcomer"}`
    expect admin().get("/people").status() == 403
  })
}

// Ada and Bob each make the other a newcomer, at the same time.
fn lower_each_other(admins: [TestClient; 2]) -> List<Reply> {
  tasks.map_index(2, i => set_role(admins[i], ["bob", "ada"][i], :newcomer))
}

test "when two admins lower each other at once, just one succeeds" {
  with_server(() => {
    admins = [admin(), hire("bob", :admin)]
    statuses = simulate(only: [], () => lower_each_other(admins)).map(reply => reply.status())
    expect statuses.sorted() == [200, 403]
    expect admins.map(admin => admin.get("/people").status()) == statuses
  })
}

test "whatever fails while two admins lower each other, an admin is left" {
  with_server(() => {
    admins = [admin(), hire("bob", :admin)]
    replies = simulate(() => lower_each_other(admins))
    statuses = admins.map(admin => admin.get("/people").status())
    expect statuses.has(200)
    for i, reply in replies {
      if reply.end is :status(200) { expect statuses[1 - i] == 403 }
    }
  })
}
