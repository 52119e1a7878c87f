// Signing in and out, and the clerks' accounts.
import server/scenarios { anonymous }
import ./office { hire, log_in, town_code, with_server }

with scenarios

test "the chief clerk adds and dismisses clerks" {
  with_server(() => {
    chief = log_in("chief")
    ann = hire(chief, "ann")
    expect ann.post("/clerks", `{"name": "bo", "password": "bo password"}`).status() == 403
    expect ann.post("/editions", town_code).status() == 403

    clerks = ann.get("/clerks")
    expect ann.delete("/clerks/{clerks.text_at("clerks.0.id")}").status() == 403
    expect chief.delete("/clerks/{clerks.text_at("clerks.1.id")}").status() == 204
    expect ann.get("/clerks").status() == 401
  })
}

test "a clerk changes their password" {
  with_server(() => {
    ann = hire(log_in("chief"), "ann")
    reply = ann.post("/password", `{"password": "ann password", "new_password": "only ann knows"}`)
    expect reply.status() == 200
    expect anonymous().post("/login", "name=ann&password=ann+password", :form).status() == 401
    expect anonymous().post("/login", "name=ann&password=only+ann+knows", :form).status() == 200
  })
}

test "a token is no good after its clerk logs out" {
  with_server(() => {
    chief = log_in("chief")
    expect chief.get("/meetings").status() == 200
    _ = chief.post("/logout", "")
    expect chief.get("/meetings").status() == 401
  })
}
