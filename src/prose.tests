// Writes references as drafters do, so that it's known which numbers are sections of this code, and
// checks what a meeting makes of them. Nothing here reads prose, or calls the code that does.
import ./code { Code, Wording }
import ./drafts { Question }
import ./exemptions { Exemptions }
import ./helpers { insert, move, outline_of, repeal }
import ./ordinances { Instruction, steps_of }
import ./verdicts { Reason }

// The code has sections 1 to 13, and the passage is the text of section 13.
type Number = Int where 1 <= it <= 12
type Order = add_after(Number) | drop(Number) | to_end(Number)

fn Order.instruction(self) -> Instruction {
  match self {
    :add_after(number) => insert(:after("{number}"))
    :drop(number) => repeal("{number}")
    :to_end(number) => move("{number}", :end)
  }
}

// Returns none if the section is repealed.
fn Order.new_number(self, section: Int) -> Int? {
  match self {
    :add_after(number) => if section > number { section + 1 } else { section }
    :drop(number) if section == number => none
    :to_end(number) if section == number => 13
    :drop(number) | :to_end(number) => if section > number { section - 1 } else { section }
  }
}

data Outcome { text: Text, questions: List<Question> }

fn outcome_of(text: Str, order: Order, exempt: [Text] = []) -> Outcome {
  var wordings = List.filled(12, Wording { heading: "", text: "" })
  wordings.push(Wording { heading: "Passage", text })
  before = Code { outline: outline_of("1 2 3 4 5 6 7 8 9 10 11 12 13"), wordings }
  steps = steps_of("a", [order.instruction()], before.outline)
  draft = drafts.build(before, steps, Map(), Exemptions(exempt))
  passage = draft.code.wordings.first_where(wording => wording.heading == "Passage")
  Outcome { text: passage?.text else panic("it's gone"), questions: draft.questions }
}

fn pick(choices: [Text], draw: u8) -> Text { choices[Int(draw) % choices.size] }

const keywords: List<Text> = ["sections ", "Sections ", "§§ ", "secs. "]

// Each ~ stands for one of the links.
const part_styles: List<Text> = [
  "",
  "(a)",
  "(a)(1)",
  "(a), (b) and (d)",
  " (Dogs)",
  "(a)~(c)",
  "(1)~(3)",
  "(a)(1)~(b)(2)",
  "(a)~(c), inclusive",
  "(a)~(c) and (e)~(g)",
  "(a)~(c) (Dogs)",
  "(a~c)",
  "(a)(1~3)",
]

const links: List<Text> = [
  "-",
  "–",
  "—",
  "‑",
  "--",
  " - ",
  " through ",
  " THRU ",
  " to ",
  " up to ",
  " up to and including ",
  "\u{2010}",
  "\u{2012}",
  " \u{2212} ",
  "\nthrough\u{a0}",
  " through and including ",
  " to and including ",
]

data Member { section: Number, parts: u8, link: u8 }
type Members = List<Member> where 2 <= it.size <= 4

// Returns none if one of the sections has no number.
fn list_of(members: [Member], style: u8, number_of: fn(Int) -> Int?) -> Text? {
  var words = pick(keywords, style)
  for at, member in members {
    if at > 0 {
      words.add(if at < members.size - 1 { ", " } else { pick(last_joiners, style) })
    }

    words.add("{try number_of(member.section)}")
    words.add(pick(part_styles, member.parts).replace("~", pick(links, member.link)))
  }

  words
}

const last_joiners: List<Text> = [" and ", ", and ", " or ", " and/or ", ", "]

fn check_list(members: [Member], style: u8, order: Order) {
  was = list_of(members, style, section => section) else panic("they all have numbers")
  Outcome { text, questions } = outcome_of("See {was}.", order)
  if list_of(members, style, section => order.new_number(section)) is some(now) {
    expect text == "See {now}." and questions.is_empty()
  } else {
    expect text == "See {was}."
    expect questions.map(question => (question.words, question.reason)) == [(was, :repealed)]
  }
}

test "every section in a list is followed, whatever parts of it are cited" (
  members: Members,
  style: u8,
  order: Order,
) {
  check_list(members, style, order)
}

test "a list goes on after each way of citing parts" {
  members = [
    Member.citing(4),
    Member.citing(7, u8(each(0..part_styles.size)), u8(each(0..links.size))),
    Member.citing(9),
  ]
  check_list(members, 4, each(Order.add_after(5), :drop(9)))
}

fn Member.citing(section: Number, parts: u8 = 0, link: u8 = 0) -> Member {
  Member { section, parts, link }
}

test "whatever links a range's ends, it goes to a clerk whole, or is rewritten whole" {
  (ahead, link) = (each("section ", "sections ", "§§ 2 and ", "§§ 1, Dogs, and "), each(links))
  (again, order) = (each("", "§"), each(Order.add_after(3), :drop(6), :drop(9), :add_after(10)))
  was = "{ahead}4{link}{again}9"
  Outcome { text, questions } = outcome_of("See {was}.", order)
  if questions.is_empty() {
    expect order is not :drop(_)
    expect text
      == if order is :add_after(3) { "See {ahead}5{link}{again}10." } else { "See {was}." }
  } else {
    expect order is not :add_after(10)
    expect text == "See {was}." and questions.map(question => question.words) == [was]
  }
}

// The words may be a range, or two references, as in "an appeal from section 4 to section 9".
test "around \"to section\", only what's right for both readings is written without a clerk" (
  one: Number,
  other: Number,
  style: u8,
  order: Order,
) {
  (first, last) = (min(one, other), max(one, other))
  keyword = pick(["section ", "SECTION ", "Sec. ", "§"], style)
  link = if keyword == "SECTION " { " TO " } else { " to " }
  was = "{keyword}{first}{link}{keyword}{last}"
  Outcome { text, questions } = outcome_of(was, order)

  now = List.filled_by(last - first + 1, at => order.new_number(first + at))
  if now[0] is some(start) and now == List.filled_by(now.size, at => some(start + at)) {
    expect text == "{keyword}{start}{link}{keyword}{start + now.size - 1}" and questions.is_empty()
  } else {
    expect text == was and questions.map(question => question.words) == [was]
  }
}

// What may follow any list. Each # stands for a number that isn't a section's.
const sequels: List<Text> = [
  ", # notices are sent",
  ", # to 12 dogs are kept",
  " and # days have passed",
  ", #-day notices are sent",
  " and #\u{2011}day notices",
  ";\n#. Littering",
  "; and\r\n  #. Littering",
  ", or\n#) littering",
  " and\n#. Littering",
  "; and\n# Littering",
]

// These could be more of the list, unless "and" or "or" has closed it.
const sequels_if_closed: List<Text> = [
  ", # or 3 dogs are kept",
  ", # “dogs” are kept",
  ", and # copies are filed",
  "; #. Littering",
]

test "a number that only follows a list is never changed" (
  members: Members,
  style: u8,
  sequel: u8,
  number: Number,
  order: Order,
) {
  was = list_of(members, style, section => section) else panic("they all have numbers")
  is_closed = pick(last_joiners, style) != ", "
  rest = pick(if is_closed { sequels + sequels_if_closed } else { sequels }, sequel)
    .replace("#", "{number}")

  Outcome { text, questions } = outcome_of("Under {was}{rest}.", order)
  now = if questions.is_empty() { list_of(members, style, at => order.new_number(at)) } else { was }
  expect text == "Under {now else panic("a repeal goes to a clerk")}{rest}."
}

const units: List<Text> = [
  "%", "percent", "dollars", "cents", "minutes", "hours", "days", "Weeks", "months", "YEARS",
  "business days", "calendar days", "working days", "inches", "feet", "miles", "acres",
  "square feet", "or more times",
]

// Each is the white space ahead of a number that's no section's, and the words that show it.
const non_references: List<(Text, Text)> = units.map(unit => (" ", " {unit}")) + [
  (" ", "%"),
  ("\u{a0}", "\ndays"),
  (" ", " (ten) days"),
  (" ", "-day notice"),
  (" ", "\u{2010}foot fences"),
  (" ", "\u{2011}day notice"),
  ("\n", ". Dog means dog"),
  ("\r\n  ", ") dogs"),
  ("\n\n", "(a). Dogs"),
]

// The number is never changed, and a clerk is asked just if a section's number would be.
fn check_non_reference(text: Str, number: Number, order: Order) {
  outcome = outcome_of(text, order)
  expect outcome.text == text
  expect outcome.questions.map(question => question.reason)
    == if order.new_number(number) == Int(number) { [] } else { [:unclear_number] }
}

test "an amount or a label is never changed, whether it's a reference's first number or a later one" (
  number: Number,
  order: Order,
) {
  for (space, rest) in non_references {
    for ahead in ["this section", "THIS SECTION", "this Sec.", "this §", "sections # and"] {
      check_non_reference("Under {ahead}{space}#{rest}.".replace("#", "{number}"), number, order)
    }
  }
}

test "a number that's joined to the word \"section\" is never changed" (
  number: Number,
  order: Order,
) {
  for name in ["example.org/section#.html", "the file Section#", "SECTION#_form", "?section#=1"] {
    check_non_reference("See {name.replace("#", "{number}")} now.", number, order)
  }
}

test "a first number with no sign of an amount, a label or a name is followed" {
  words = each(
    "§#",
    "Sec.#",
    "section #. Days run",
    "section #, days aside",
    "section # daysailers",
    "section # - Dogs",
    "section\n# on dogs",
    "sections\n# through 12",
    "sections\n# and 12",
  )

  outcome = outcome_of("See {words.replace("#", "7")}.", :add_after(5))
  expect outcome.text == "See {words.replace("#", "8").replace("12", "13")}."
  expect outcome.questions.is_empty()
}

const titles: List<Text> = [
  ", Dogs,",
  " (Class 2 dogs)",
  " on dogs",
  " — Cafés —",
  " (added in 1998)",
  ", $3.50 tags,",
  "(a), Dogs and\nCats,",
  ", for 10 days,",
]

const last_leads: List<Text> = [
  " and ",
  " or ",
  " through ",
  " THRU ",
  " and/or ",
  " and\u{a0}",
  " through section ",
  " thru Sec. ",
  " up to §",
  " up to and including Section ",
]

// A section that stands in the middle of a list needs no word ahead of it.
const leads: List<Text> = last_leads + [", ", "; "]

// The title of one section, and the words that lead from it to the next.
data Hop { title: u8, lead: u8, section: Number }
type Hops = List<Hop> where 1 <= it.size <= 3

fn titled_list_of(first: Number, hops: [Hop], style: u8) -> Text {
  var words = "{pick(keywords + ["section ", "Sec. "], style)}{first}"
  for at, Hop { title, lead, section } in hops {
    words.add(pick(titles, title))
    words.add(pick(if at < hops.size - 1 { leads } else { last_leads }, lead))
    words.add("{section}")
  }

  words
}

fn check_titled_list(first: Number, hops: [Hop], style: u8, order: Order) {
  was = titled_list_of(first, hops, style)
  Outcome { text, questions } = outcome_of("See {was}, Cats. Pay 1 or 12 fees. See § 13.", order)

  // None of it is rewritten, and the sentences after it are their own.
  last_number = order.new_number(13) else panic("it's never repealed")
  expect text == "See {was}, Cats. Pay 1 or 12 fees. See § {last_number}."

  // A clerk gets all of it if any of it may now be wrong, and otherwise isn't troubled.
  named: List<Int> = [Int(first)] + hops.map(hop => Int(hop.section))
  is_stale = order.changes_any(named.min() else 0, named.max() else 0)
  expect questions.map(question => question.words) == if is_stale { [was] } else { [] }
}

fn Order.changes_any(self, earliest: Int, latest: Int) -> Bool {
  for section in earliest..=latest {
    if @new_number(section) != section { return true }
  }

  false
}

test "a list or range with other words inside it goes to a clerk whole, or is still right" (
  first: Number,
  hops: Hops,
  style: u8,
  order: Order,
) {
  check_titled_list(first, hops, style, order)
}

test "a list or range goes on after each title" {
  hop = Hop { title: u8(each(0..titles.size)), lead: u8(each(0..last_leads.size)), section: 9 }
  check_titled_list(4, [hop], each(0, 4), each(Order.drop(6), :add_after(8), :add_after(9)))
}

const other_laws: List<Text> = [
  "Act", "Code", "Charter", "Constitution", "Statutes", "Township", "CODE", "(Code)", "“Act”",
  "Code's",
]

// Each of these is one word, and none of them names a law.
const fillers: List<Text> = [
  "Government", "40", "4.5", "code", "Action,", "Codes", "Anti-Dumping", "Gov't", "Café", "— City",
  "ReAct",
]

const spaces: List<Text> = [" ", "  ", "\n", "\u{a0}"]

// `words` come between a citation and a law's name.
data Mention { words: List<u8>, space: u8, law: u8, is_new_sentence: Bool } where @words.size <= 8

fn check_mention(mention: Mention, order: Order) {
  space = pick(spaces, mention.space)

  // "section 7, 40" would be a list, and doubtful for that.
  may_be_list = mention.words.first() is some(first) and pick(fillers, first)[0].is_digit()
  var rest = "{if may_be_list { "" } else { "," }}{space}"
  for word in mention.words { rest.add("{pick(fillers, word)}{space}") }
  if mention.is_new_sentence { rest = "{rest.trim_suffix(space)}.{space}" }
  rest.add("{pick(other_laws, mention.law)} 4 North.")

  Outcome { text, questions } = outcome_of("See section 7{rest}", order)
  reasons = questions.map(question => question.reason)
  if mention.words.size < 6 and not mention.is_new_sentence {
    expect text == "See section 7{rest}"
    expect reasons == if order.new_number(7) == 7 { [] } else { [:other_law] }
  } else {
    expect text == "See section {order.new_number(7) else 7}{rest}"
    expect reasons == if order.new_number(7) is none { [:repealed] } else { [] }
  }
}

test "a number is only changed without a clerk if no other law is named in the next six words" (
  mention: Mention,
  order: Order,
) {
  check_mention(mention, order)
}

test "each kind of word counts as one of the six in which another law's name is seen" {
  words = List.filled(each(5, 6), u8(each(0..fillers.size)))
  law = u8(each(0..other_laws.size))
  check_mention(Mention { words, space: law, law, is_new_sentence: false }, :add_after(5))
}

// These lists are written out again here, so that a word can't drop out of the code's unnoticed.
test "a repeal reaches a clerk after every opening word, and through every list or range word" {
  keyword = each(
    "section ",
    "sections ",
    "subsection ",
    "subsections ",
    "sec. ",
    "secs. ",
    "sec ",
    "secs ",
    "§",
    "§§ ",
    "chapter ",
    "chapters ",
    "article ",
    "articles ",
  )

  rest = each(
    "9",
    "4, 9",
    "4; 9",
    "4 and 9",
    "4 or 9",
    "4 and/or 9",
    "4 nor 9",
    "4 & 9",
    "4 as well as 9",
    "2 through 4, except 9",
    "2 through 4 but not 9",
    "4 through 10",
    "4 thru 10",
    "4 to 10",
    "4-10",
    "4–10",
    "4—10",
    "4 through and including 10",
    "4 to and including 10",
  )

  words = if each(false, true) { "{keyword}{rest}".upper_ascii() } else { "{keyword}{rest}" }
  Outcome { text, questions } = outcome_of("See {words}.", :drop(9))
  expect text == "See {words}." and questions.size == 1
  expect questions[0].words == words and questions[0].old_sections == ["9"]
}

// Between them, these have a space in each place where the reading depends on one.
const spaced_passages: List<Text> = [
  "See § 9, and sections 2 , 4(a) through (c) and 10 (Cats) .",
  "See sections 6 through and including 9, inclusive, of this Code.",
  "See sections 2 and 4, Dogs, and 9. Pay 1 or 12 fees.",
  "See section 4, Dogs, up to section 10.",
  "See section 4 et seq. and what's between sections 2 and 3.",
  "See the Vehicle Code  section 9, and section 10 of the vehicle code.",
  "See section 10 in a b c d Act. See section 10 in a b c d e Act.",
  "Under sections 4 through 6, 10 notices are sent.",
]

test "every kind of white space is read as a plain space is" {
  // These are all of Unicode's.
  space = each(
    "\t\n\u{b}\u{c}\r\u{85}\u{a0}\u{1680}\u{2000}\u{2001}\u{2002}\u{2003}\u{2004}\u{2005}".char_list()
      + "\u{2006}\u{2007}\u{2008}\u{2009}\u{200a}\u{2028}\u{2029}\u{202f}\u{205f}\u{3000}".char_list()
  )

  (text, order) = (each(spaced_passages), each(Order.add_after(1), :drop(9)))
  (plain, spaced) = (outcome_of(text, order), outcome_of(text.replace(" ", "{space}"), order))
  expect spaced.text.replace("{space}", " ") == plain.text
  expect spaced.questions.map(asked => (asked.words.replace("{space}", " "), asked.reason))
    == plain.questions.map(asked => (asked.words, asked.reason))
}

// Each # stands for a section's number. The last few start or end with words that another
// reference may take in.
const phrases: List<Text> = [
  "federal Section #",
  "Section # housing",
  "the § #(b) program",
  "HUD's sections # and 12",
  "Sec. # through Sec. 12 grants",
  "# in Section 12 flats",
  "inclusive Section # housing",
  "Section # housing section",
]

// Any of these may come ahead of a phrase, or behind it.
const neighbors: List<Text> = [
  " section 3",
  " sections 2 through 7",
  " 4 through section 9",
  " 10",
  " section",
  " to",
  " through",
  " and",
  " or",
  ",",
  ";",
  ".",
  " (housing vouchers)",
  " (b)",
  "\n(2)",
  " between",
  " dogs",
]

type Neighbors = List<u8> where it.size <= 3

fn check_phrase(ahead: Str, phrase: Text, behind: Str, order: Order) {
  expect outcome_of("See{ahead} {phrase}{behind} now.", order, [phrase]).text.contains(" {phrase}")
}

test "the words of an exempt phrase never change, whatever is around them" (
  ahead: Neighbors,
  behind: Neighbors,
  number: Number,
  order: Order,
) {
  [before, after] = [ahead, behind].map(draws => draws.map(draw => pick(neighbors, draw)).join(""))
    else panic("there are two sides")
  for phrase in phrases {
    check_phrase(before, phrase.replace("#", "{number}"), after, order)
  }
}

test "the words of an exempt phrase never change beside one reference, with any word between" {
  (phrase, word) = (each(phrases).replace("#", "8"), each(neighbors + [""]))
  for reference in neighbors[..3] {
    check_phrase("{reference}{word}", phrase, "", :add_after(5))
    check_phrase("", phrase, "{word}{reference}", :add_after(5))
  }
}

test "a phrase that holds a reference's numbers needs no clerk, whatever parts follow them" {
  text = "See federal Section 8{each(part_styles).replace("~", each(links))} now."
  outcome = outcome_of(text, each(Order.add_after(5), :drop(8)), ["federal Section 8"])
  expect outcome.text == text and outcome.questions.is_empty()
}

test "an exempt phrase protects no other words or numbers" {
  words = each("Federal Section #", "federal section #", "federal  Section #", "federal Section #0")
  outcome = outcome_of(words.replace("#", "1"), :to_end(1), ["federal Section 1"])
  expect outcome.text == words.replace("#0", "9").replace("#", "13")
  expect outcome.questions.is_empty()
}

fn Outcome.reasons(self) -> List<Reason> { @questions.map(question => question.reason) }

test "\"between\" gets the same question, or none, if its opening word is repeated" (
  first: Member,
  last: Member,
  style: u8,
  order: Order,
) {
  [from, to] = [first, last].map(member => {
    "{member.section}{pick(part_styles, member.parts).replace("~", pick(links, member.link))}"
  }) else panic("there are two ends")

  keyword = pick(["section ", "SECTION ", "Sec. ", "§", "section\u{a0}"], style)
  joiner = pick([" and ", " AND ", ", and\n", " & "], style / 5)
  words = "{keyword}{from}{joiner}{keyword}{to}"
  once = outcome_of("See between sections {from}{joiner}{to} now.", order)
  twice = outcome_of("See between {words} now.", order)
  expect twice.text == "See between {words} now." and twice.reasons() == once.reasons()
  expect twice.questions.map(asked => (asked.words, asked.old_sections))
    == once.questions.map(asked => (words, asked.old_sections))

  if order.changes_any(min(first.section, last.section), max(first.section, last.section)) {
    expect twice.reasons() == [:implied_range]
  }
}

test "\"between\" takes in just one more reference, and only after \"and\"" {
  was = each(
    "between section 2 and section 3, section # applies",
    "between sections 2 and 3 and section #",
    "between section 2, section # says",
    "gobetween section 2 and section #",
  )

  expect outcome_of(was.replace("#", "7"), :add_after(5)).text == was.replace("#", "8")
}

// Each ~ is directly ahead of a word that puts the reference in doubt.
const marked_passages: List<Text> = [
  "~between sections 4 and 9",
  "~Between section 4 and section 9",
  "~former section 9",
  "Vehicle ~Code section 9",
  "~CEQA section 9",
  "42 ~U.S.C. Section 9",
  "~Ord. Sec. 9",
  "~Ord. 12, Sec. 9",
  "~Ordinance No. 27-1, section 9",
  "Ordinance ~No. 12, section 9",
  "~sub-section 9",
  "section 4 ~et seq.",
  "section 9, ~of the zoning ordinance",
  "section 9 in the ~Act",
]

const marks: List<Text> = [
  "(",
  "[",
  "\{",
  "([",
  "\"",
  "'",
  "“",
  "‘",
  "«",
  "„",
  "-",
  "--",
  "–",
  "—",
  "\u{2011}",
  "\u{2212}",
  "—“",
]

test "a bracket, a quotation mark or a dash just ahead of a word doesn't hide it" {
  (text, mark) = (each(marked_passages), each(marks))
  ahead = if text.starts_with("~") { each("", "The rules", "The rules ") } else { "" }
  marked = ahead + text.replace("~", mark)
  (plain, outcome) = (outcome_of(text.replace("~", ""), :drop(6)), outcome_of(marked, :drop(6)))
  expect outcome.text == marked and outcome.questions.size == 1
  expect outcome.questions[0].words == plain.questions[0].words
  expect outcome.reasons() == plain.reasons()
}
