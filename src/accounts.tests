import random
import server/scenarios { anonymous, as_user, kill, start }
import ./scene { hire, open_depot, restart_with_admin, signed_in, with_server }

with scenarios

test "only a clerk has a depot, and it has to exist" {
  with_server(() => {
    admin = signed_in("root")
    _ = open_depot(admin, "A")
    for role in [`"clerk"`, `"clerk","depot":"Z"`, `"agent","depot":"A"`, `"admin"`] {
      person = `{"name":"ann","password":"ann password","role":` + role + "}"
      expect admin.post("/people", person).status() == 400
    }
  })
}

test "a dismissed person loses their session" {
  with_server(() => {
    admin = signed_in("root")
    ann = hire(admin, "ann", "supervisor")
    expect ann.delete("/people/root").status() == 403
    expect admin.delete("/people/root").status() == 403
    expect admin.delete("/people/ann").status() == 204
    expect ann.get("/depots").status() == 401
  })
}

test "anyone whom the admin can add can be dismissed, whatever their name" {
  with_server(() => {
    admin = signed_in("root")
    names: List<Text> = ["ann@example.com", "Bo Li", "Zoë", "a?b", "..."]
    for name in names {
      person = hire(admin, name, "supervisor")
      expect admin.delete("/people/{name.percent_encode()}").status() == 204
      expect person.get("/cases").status() == 401

      login = anonymous().post("/login", "name={name}&password={name}+password", :form)
      expect login.text_at("error") == "shut_out"
    }
  })
}

test "a new admin shuts out the one who has left, for good" {
  with_server(() => {
    root = signed_in("root")
    ann = hire(root, "ann", "agent")
    restart_with_admin("second")
    second = signed_in("second")
    for (admin, name) in [(root, "second"), (root, "root"), (second, "second")] {
      expect admin.delete("/people/{name}").status() == 403
    }

    expect second.delete("/people/root").status() == 204
    for _ in 0..2 {
      expect root.get("/depots").status() == 401
      expect anonymous().post("/login", "name=root&password=root+password", :form).status() == 403
      restart_with_admin("root")
    }

    expect ann.get("/cases").status() == 200 and second.get("/cases").status() == 403
    _ = hire(second, "sue", "supervisor")
    for name in ["ann", "sue"] { expect second.delete("/people/{name}").status() == 204 }

    restart_with_admin("third")
    expect signed_in("third").delete("/people/second").status() == 204
  })
}

// A restart may name a new admin, one who's there or one who was dismissed.
test "whatever the restarts, an admin is dismissed by just the later ones" (seed: u32) {
  set_time_limit(2m)
  with_server(() => {
    var rng = random.new(seed)
    var names: List<Text> = ["root"], dismissed = Set<Text>()  // oldest first
    var sessions = names.map(name => signed_in(name))
    supervisor = hire(sessions[0], "sue", "supervisor")
    for _ in 0..5 {
      name = ["root", "al", "mo", "zed"][rng.below(4)]
      restart_with_admin(name)
      if not names.has(name) {
        names.push(name)
        sessions.push(signed_in(name))
      }

      for _ in 0..3 {
        (caller, target) = (rng.below(names.size), rng.below(names.size))
        path = "/people/{names[target]}"
        expected = if dismissed.has(names[caller]) {
          401
        } else if caller > target {
          204
        } else {
          403
        }

        expect supervisor.delete(path).status() == 403
        expect sessions[caller].delete(path).status() == expected
        if expected == 204 { dismissed.add(names[target]) }
      }

      for i, session in sessions {
        expect session.get("/depots").status() == if dismissed.has(names[i]) { 401 } else { 200 }
      }
    }
  })
}

test "a new password ends the old session" {
  with_server(() => {
    ann = hire(signed_in("root"), "ann", "agent")
    reply = ann.post("/password", `{"old_password":"ann password","password":"only ann knows"}`)
    expect as_user("ann").with_login(reply).get("/depots").status() == 200
    expect ann.get("/depots").status() == 401
  })
}

test "logging out ends just that session, even after a restart" {
  with_server(() => {
    (first, second) = (hire(signed_in("root"), "ann", "agent"), signed_in("ann"))
    expect first.post("/logout", "").status() == 204
    expect first.get("/cases").status() == 401 and second.get("/cases").status() == 200

    kill()
    start([])
    expect first.get("/cases").status() == 401 and second.get("/cases").status() == 200
  })
}
