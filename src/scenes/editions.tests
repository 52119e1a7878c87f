// Loading a code, and reading its editions.
import server/scenarios { anonymous, kill, start }
import ../helpers { fixed_numbers }
import ./office {
  code_of, fixed_code, flat_code, log_in, numbers_in, town_code, with_meeting, with_server,
}
import ./papers { after, insert }

with scenarios

test "the chief clerk loads a code, which outlasts a crash" {
  with_server(() => {
    chief = log_in("chief")
    expect anonymous().post("/editions", town_code).status() == 401
    expect chief.post("/editions", town_code).int_at("edition") == 1
    kill()
    start([])
    expect chief.get("/code").text_at("sections.2.number") == "2.1"
    expect chief.get("/code").text_at("sections.2.text") == "Dogs are kept on a leash."
    expect chief.post("/editions", town_code).int_at("edition") == 2
  })
}

test "a code whose numbers skip is refused" {
  with_server(() => {
    reply = log_in("chief").post("/editions", `{"sections": [{"number": "1"}, {"number": "3"}]}`)
    expect reply.status() == 400 and reply.text_at("field") == "sections[1].number"
  })
}

test "a fixed code is loaded with its own numbers, and each edition gives its numbering" {
  with_server(() => {
    chief = log_in("chief")
    expect chief.post("/editions", town_code).status() == 201
    expect chief.post("/editions", code_of("1 1.1", "sequential")).status() == 201
    expect chief.post("/editions", fixed_code()).status() == 201
    kill()
    start([])
    expect numbers_in(chief.get("/code")) == fixed_numbers
    expect ["/editions/1", "/editions/2", "/code"].map(path => chief.get(path).text_at("numbering"))
      == ["sequential", "sequential", "fixed"]
  })
}

test "a fixed code is refused at its first bad number" {
  with_server(() => {
    chief = log_in("chief")
    unmarked = fixed_code().replace(`"numbering":"fixed",`, "")
    expect chief.post("/editions", unmarked).status() == 400
    expect chief.post("/editions", code_of("1", "loose")).status() == 400
    for (good, bad, position) in [
      ("6.04 ", "", 1),
      ("6.04.020", "6.04.10", 3),
      ("6.04.020", "6.04.005", 3),
      ("6.04.020", "6.4.020", 3),
      ("9", "12-3", 8),
    ] {
      reply = chief.post("/editions", code_of(fixed_numbers.replace(good, bad), "fixed"))
      expect reply.status() == 400 and reply.text_at("field") == "sections[{position}].number"
    }
  })
}

test "each edition can be read, as JSON or as text" {
  with_server(() => {
    chief = log_in("chief")
    expect chief.get("/code").status() == 404
    _ = chief.post("/editions", town_code)
    _ = chief.post("/editions", `{"sections": [{"number": "1", "text": "Be kind."}]}`)

    expect chief.get("/code").int_at("edition") == 2
    expect chief.get("/editions/1").int_at("sections.size") == 6
    expect chief.get("/editions/1/text").body.contains("\n\n2 Dogs\n\n2.1 Leashes\nDogs are kept")
    expect chief.get("/editions/2/text").body == "1\nBe kind.\n"
    expect chief.get("/editions/3").status() == 404
  })
}

test "wording outlasts loading, a commit and a crash, byte for byte" {
  (ahead, behind) = (" \t\"Café\" e\u{301}\\ <b>\r\n\n§\u{a0}", "\u{0}\u{1f415}  \n")
  with_meeting(flat_code("{ahead}9{behind}"), office => {
    office.adopt("a", [insert(after("5"))])
    expect office.commit(1).status() == 200
    kill()
    start([])
    expect office.ann.get("/editions/1").text_at("sections.12.text") == "{ahead}9{behind}"
    expect office.ann.get("/code").text_at("sections.13.text") == "{ahead}10{behind}"
  })
}
