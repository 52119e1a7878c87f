// Opening a meeting, and uploading its ordinances.
import server/scenarios { kill, start }
import ./office { log_in, town_code, with_meeting, with_server }
import ./papers { add_bees, after, at_end, insert, keep_at, move, numbered, repeal_cats, section }

with scenarios

test "one meeting is open at a time, and the code isn't reloaded under it" {
  with_meeting(town_code, office => {
    expect office.upload("a", [add_bees]).status() == 200
    expect office.ann.post("/meetings", `{"title": "April"}`).text_at("error") == "meeting_open"
    expect office.chief.post("/editions", town_code).text_at("error") == "has_meetings"
    expect office.ann.delete(office.meeting).status() == 403
    expect office.chief.delete(office.meeting).status() == 204
    expect office.upload("a", [add_bees]).status() == 404
    expect office.ann.post("/meetings", `{"title": "April"}`).status() == 201
    expect office.ann.get("/meetings").text_at("meetings.0.title") == "April"
  })
}

test "a clerk uploads, corrects and withdraws an ordinance" {
  with_meeting(town_code, office => {
    expect office.upload("27-1", [add_bees]).int_at("revision") == 1
    expect office.upload("27-1", [repeal_cats]).int_at("revision") == 2
    kill()
    start([])
    record = office.ann.get(office.meeting)
    expect record.int_at("ordinances.size") == 1
    expect record.text_at("ordinances.0.instructions.0.do") == "repeal"

    expect office.ann.delete("{office.meeting}/ordinances/27-1").status() == 204
    expect office.ann.delete("{office.meeting}/ordinances/27-1").status() == 404
    expect office.ann.get(office.meeting).int_at("revision") == 3
  })
}

test "an ordinance has to cite the numbering in force, and fit in the meeting" {
  with_meeting(town_code, office => {
    reply = office.upload("a", [add_bees, move("6", at_end)])
    expect reply.status() == 400 and reply.text_at("field") == "instructions[1]"
    expect office.upload("a%23b", [add_bees]).status() == 400
    expect office.upload("a", List<Text>.filled(2_000, repeal_cats)).status() == 200
    expect office.upload("b", [add_bees]).text_at("error") == "meeting_full"
  })
}

test "an insertion may nest 20 levels" {
  with_meeting(town_code, office => {
    for levels in [20, 21, 5_000] {
      nested = `{"subsections": [`.repeat(levels) + "]}".repeat(levels)
      reply = office.upload("a", [insert(at_end, nested)])
      expect reply.status() == if levels == 20 { 200 } else { 400 }
    }

    kill()
    start([])
    expect office.ann.get(office.meeting).body.count("subsections") == 20
  })
}

test "a sequential code takes no place or subsection by number" {
  with_meeting(town_code, office => {
    with_number = insert(after("3"), section(subsections: [section(number: "4.1")]))
    for instruction in [insert(numbered("6")), move("3", numbered("2.2")), with_number] {
      expect office.upload("a", [instruction]).status() == 400
    }

    office.adopt("a", [add_bees])
    office.adopt("b", [add_bees])
    expect office.rule([keep_at("a#1", numbered("6"))]).status() == 400
  })
}

test "no meeting opens before a code is loaded" {
  with_server(() => {
    refusal = log_in("chief").post("/meetings", `{"title": "March"}`)
    expect refusal.status() == 409 and refusal.text_at("error") == "no_code"
  })
}
