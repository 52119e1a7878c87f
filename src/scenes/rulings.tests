// Clashes, and the chief clerk's rulings on them.
import server/scenarios { kill, start }
import ./office { changes_in, fixed_code, flat_code, town_code, with_meeting }
import ./papers {
  add_bees, after, amend_cats, at_end, before, insert, keep, keep_at, move, numbered, repeal_cats,
  reword, ruling, section,
}

with scenarios

test "the chief clerk rules on a clash, and may take the ruling back" {
  with_meeting(town_code, office => {
    office.adopt("a", [amend_cats])
    office.adopt("b", [repeal_cats])
    expect office.draft().json_at("is_ready") == "false"
    expect office.draft().text_at("clashes.0.section") == "3"
    expect office.draft().json_at("clashes.0.instructions") == `["b#1","a#1"]`

    keep_a: List<Text> = [keep("a#1")]
    expect office.ann.post("{office.meeting}/rulings", ruling(2, keep_a)).status() == 403
    expect office.chief.post("{office.meeting}/rulings", ruling(1, keep_a)).status() == 409
    expect office.rule([keep("a#1"), keep("b#1")]).status() == 400

    number = office.rule(keep_a).int_at("ruling")
    expect office.draft().json_at("set_aside") == `["b#1"]`
    expect office.draft().json_at("is_ready") == "true"
    expect office.rule(keep_a).text_at("field") == "clash"
    expect office.ann.get(office.meeting).text_at("rulings.0.kind") == "same_section"

    expect office.chief.delete("{office.meeting}/rulings/{number}").status() == 204
    expect office.draft().int_at("clashes.size") == 1
  })
}

test "a ruling doesn't carry over to an ordinance that's uploaded again" {
  with_meeting(town_code, office => {
    office.adopt("a", [amend_cats])
    office.adopt("b", [amend_cats])
    expect office.rule([keep("a#1")]).status() == 201
    office.adopt("c", [add_bees])
    expect office.draft().int_at("clashes.size") == 0
    office.adopt("b", [reword("3", "Cats sleep.", heading: "Cats")])
    expect office.draft().int_at("clashes.size") == 1
  })
}

test "withdrawing an ordinance drops the rulings on it, and none on one with a longer name" {
  with_meeting(town_code, office => {
    office.adopt("27-10", [amend_cats])
    office.adopt("27-11", [amend_cats])
    _ = office.rule([keep("27-10#1")])
    office.adopt("27-1", [add_bees])
    _ = office.ann.delete("{office.meeting}/ordinances/27-1")
    expect office.draft().json_at("set_aside") == `["27-11#1"]`

    _ = office.ann.delete("{office.meeting}/ordinances/27-11")
    expect office.ann.get(office.meeting).json_at("rulings") == "[]"
  })
}

test "a ruling can put a section in another place" {
  with_meeting(town_code, office => {
    office.adopt("a", [add_bees])
    office.adopt("b", [move("3", before("2"))])
    expect office.rule([keep("b#1"), keep_at("a#1", after("6"))]).status() == 400
    expect office.rule([keep("b#1"), keep_at("a#1", after("5"))]).status() == 201
    expect office.draft().json_at("is_ready") == "true"
      and office.draft().json_at("rewrites") == "[]"
  })
}

test "the chief clerk rules on sections that would share a number" {
  with_meeting(fixed_code(), office => {
    office.adopt("a", [insert(numbered("6.04.025"), section("Bees"))])
    office.adopt("b", [insert(numbered("6.04.25"), section("Hens"))])
    expect office.clashes() == [`same_number ["a#1","b#1"]`]

    expect office.rule([keep("a#1"), keep("b#1")]).status() == 400
    expect office.rule([keep("a#1"), keep_at("b#1", numbered("6.04.030"))]).status() == 201
    kill()
    start([])
    expect office.clashes() == [`same_number ["b#1"]`]
    expect office.rule([keep_at("b#1", numbered("6.04.027"))]).status() == 201
    expect office.commit(4).contains("6.04.020\n\n6.04.025 Bees\n\n6.04.027 Hens\n\n6.04.030\n")
  })
}

test "a ruling's place has to suit a fixed code, and takes an insertion's subsections along" {
  with_meeting(fixed_code(), office => {
    office.adopt("a", [
      insert(numbered("6.08"), section(subsections: [section(number: "6.08.05")])),
    ])
    expect office.rule([keep_at("a#1", at_end)]).status() == 400
    expect office.rule([keep_at("a#1", numbered("9.x"))]).status() == 400

    refusal = office.rule([keep_at("a#1", numbered("7.1"))])
    expect refusal.status() == 400 and refusal.text_at("error") == "no_such_section"
    expect office.rule([keep_at("a#1", numbered("9.1"))]).status() == 201
    expect changes_in(office.commit(2)) == ["null>9.1", "null>9.1.05"]
  })
}

test "in a sequential code, a place beside no section has one error in a ruling and another in an upload" {
  with_meeting(flat_code(), office => {
    for name in ["a", "b"] { office.adopt(name, [insert(after("5"))]) }

    ruled = office.rule([keep_at("a#1", after("99"))])
    expect ruled.status() == 400 and ruled.text_at("error") == "bad_request"
    expect ruled.text_at("field") == "keep"

    uploaded = office.upload("c", [insert(after("99"))])
    expect uploaded.status() == 400 and uploaded.text_at("error") == "no_such_section"
    expect uploaded.text_at("field") == "instructions[0]"
  })
}
