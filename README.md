# Municipal code renumbering

This is an HTTP service that applies a meeting's adopted ordinances to the city code. Clerks upload
instructions to insert, repeal, move or replace sections, all in the numbering from before the
meeting. The service renumbers the code, rewrites its references, and asks a clerk about each one that
it can't be sure of. The chief clerk rules on clashes and commits, and gets the new text and a table of
old and new numbers. A city that keeps its own numbers, gaps and all, loads a [fixed code](#fixed-codes).

The service reads prose by fixed rules, and some wording gets past them. So before a commit, the chief
clerk should go through [what to proofread](#what-to-proofread).

## Running it

Build the server and start it:

    stet build
    CHIEF_NAME=chief CHIEF_PASSWORD='a long password' tmp/main

It listens on `HOST`:`PORT` (127.0.0.1:8080) and keeps its data in `DATA` (data/). The two `CHIEF_`
settings create the chief clerk's account. In another bash shell, with curl and python3, this loads a
small code and takes one meeting through to its commit:

    field() { python3 -c "import json, sys; print(json.load(sys.stdin)$1)"; }
    TOKEN=$(curl -s 127.0.0.1:8080/login --json '{"name": "chief", "password": "a long password"}' | field '["token"]')
    api() { url=127.0.0.1:8080$1; shift; curl -s -H "Authorization: Bearer $TOKEN" "$url" "$@"; }

    api /editions --json '{"sections": [
      {"number": "1", "heading": "Dogs"}, {"number": "2", "heading": "Cats"},
      {"number": "3", "heading": "Hens"}, {"number": "4", "heading": "Goats"},
      {"number": "5", "heading": "Fines", "text": "Breaking sections 1 through 3 costs $50, and section 4 $90."}]}'
    M=/meetings/$(api /meetings --json '{"title": "March"}' | field '["id"]')
    api $M/ordinances/27-1 -X PUT --json '{"instructions": [
      {"do": "insert", "at": {"after": "1"}, "section": {"heading": "Bees"}},
      {"do": "repeal", "section": "4"}]}'

    Q=$(api $M/draft | field '["questions"][0]["id"]')  # about "section 4", which is repealed
    api $M/answers --json '{"answers": [{"question": "'$Q'", "words": "former section 4"}]}'

    PREVIEW=$(api $M/preview)
    field '["text"]' <<< "$PREVIEW"  # for the chief clerk to read
    api $M/commit --json '{"revision": 2, "digest": "'$(field '["digest"]' <<< "$PREVIEW")'"}'

The fines section then reads "Breaking sections 1, 3 and 4 costs $50, and former section 4 $90."

## What to proofread

These are the known ways that something wrong can be committed with no question. A wrong rewrite is
listed in the draft's `rewrites`. A reference that was missed isn't, so look for those in the preview.

1. **A range loses its order after a move.** If 4 moves to the end, "sections 4 through 6" may become
   "sections 4, 5 and 12", so amounts given "respectively" go to other sections. If 4 moves to after 6,
   the same happens with no change of words. A written list does keep its order.
2. **A dash between two clauses is read as a range.** "Section 4—section 9 does not apply" may become
   "Sections 4, 5 and 7 through 10 does not apply". A spaced hyphen does the same.
3. **A `same_place` ruling can reverse an ordinance's own order at another place.** If a later ruling
   sends a section that it ordered to a place that its own ordinance also uses, the section comes last
   there, even if the ordinance listed it first.
4. **Another law's number is changed** if the law's name is too far off, in lower case, abbreviated or
   not one that the service knows. Examples are "section 7, Zoning Ordinance", "section 7, Gov. Code",
   "section 7 (of the zoning ordinance)", "section 7 of the City Code of Ethics", "the Government Code
   (section 7)", "CEQA Guidelines section 7", "Title 5, section 7", "U.S. Const. art. 1, sec. 8", "Res. 4,
   Sec. 8", "(Ord. 12 (part), § 7)", and the 7 of "Section 7 and Section 9 et seq. of the Vehicle Code".
5. **An amount, a label or a name is renumbered** if it looks like a reference. That goes for an unknown
   unit ("this section 1 year after", "a section 8 meters long"), a count ("under this section 3 copies
   are filed", "apply sections 4 and 5 to 10 parks"), a label with no mark behind it, and "sec7.html".
6. **A phrase such as "Section 8 housing" is renumbered** unless it's exempt and matches exactly. A
   capital in "Housing" or a line break is enough to lose the exemption.
7. **A reference isn't seen at all** if it has a number in words, a bare number or another opening word.
   Examples are "subsec. 4.2", "Section No. 4", "Title 6", "the preceding section" and a chapter's list
   of contents. Nor are short forms followed, as in "section 6.04.010 through .030", "sections 6.04.010,
   020 and 030" or "section 020 of this chapter".
8. **The end of a list is missed,** so its first numbers may be rewritten and the rest left. That
   happens to an exception ("sections 4 through 9, other than 7", "(except 7)", "excluding 7"), after a
   title ("sections 2, 4, Dogs, 9, Cats", "section 4, Dogs, and also 9"), after an abbreviation ("sections
   2 and 4, Misc. Dogs, and 9"), and after a dotted letter ("section 6.04.010.A to 6.04.030.B"). It also
   happens to a last bare number that no section had ("section 4, Dogs, through 99", "section 4, Dogs,
   and 9.2", "sections 4, Dogs, and 7 to 9.2").
9. **A range isn't seen as one,** so a repeal inside it is missed. Examples are "section 4, Dogs, to 9",
   "section 4, Dogs, to section 9", "section 4 through the end of section 9", "beginning with section 4
   and ending with section 9", "section 4, Dogs, et seq.", "section 4 (onward)", "between old sections 4
   and 9", "between (sections 4 and 9)" and "between section 4, Dogs, and section 9".
10. **A subsection's number goes stale** in "section 5 (2)" with a space, "section 5(1-3)", "subsection
    (2) of section 5" and "chapter 5, section 2". So it does in "sections 5(3) and 6" when 5.3 becomes 6.3.
11. **An "or" between two references isn't seen as a choice,** so "section 2 or sections 5 through 7" may
    become "section 2 or sections 5, 7 and 8".
12. **A new section is left out of its own ordinance's range.** If one ordinance inserts 6.04.025 and sets
    a penalty for "sections 6.04.010 through 6.04.040", that becomes a list without 6.04.025.
13. **An own number takes over an old reference.** If an ordinance moves 6.04.030, inserts a new 6.04.030
    and restates a section that says "see section 6.04.030", that now means the new section.
14. **A doubtful reference in new wording keeps a wrong number.** That may be a slip, as in "section
    6.60.010 of this chapter" for 6.06.010. Or it may be an own number that a ruling or a move has changed,
    if it's spelled another way ("6.6.10"), has a further part ("6.06.010.1") or is one that the reference
    doesn't run on to ("sections 6.04.010, Dogs, 6.06.010, Hives").
15. **An answer may repeat its question's words,** and isn't questioned again. So "section ___" can be
    committed with its blank, and a repealed "section 6" as it is, though it then points to the old 7.

## Routes

All but `/login` and `/healthz` need the token. Those marked * are for the chief clerk.

| Route | What it does |
|-|-|
| `POST /login`, `POST /logout`, `POST /password` | `{name, password}` gives a token. `{password, new_password}` changes a password |
| `GET /clerks`, `POST /clerks`*, `DELETE /clerks/:id`* | Lists clerks, adds one by `{name, password}`, or dismisses one |
| `POST /editions`* | Loads the code's `sections`, in reading order. They run 1, 1.1, 1.2, 2 and so on, unless `numbering` is `"fixed"` |
| `GET /code`, `GET /editions/:number`, `GET /editions/:number/text` | The code in force, or any edition, as `numbering` and `sections` or as text |
| `GET /exemptions`, `PUT /exemptions`* | `{phrases}` that aren't references, such as "Section 8 housing" |
| `GET /meetings`, `POST /meetings` | Lists meetings, or opens one by `{title}` |
| `GET /meetings/:id`, `DELETE /meetings/:id`* | Its ordinances, rulings and answers, or discards it while it's open |
| `PUT`, `DELETE /meetings/:id/ordinances/:name` | Uploads, corrects or withdraws an ordinance |
| `GET /meetings/:id/draft` | Its `revision` and `clashes`, and once those are gone, its `questions` and `rewrites` |
| `POST /meetings/:id/rulings`*, `DELETE /meetings/:id/rulings/:number`* | Rules on a clash, or takes a ruling back |
| `POST /meetings/:id/answers` | Gives the words that replace each questioned reference, in the new numbering |
| `GET /meetings/:id/preview` | The `text` and `table` as they stand, with their `digest` and the `revision` |
| `POST /meetings/:id/commit`* | Commits that `{revision, digest}`, and returns `text`, `table` and `digest`. It's safe to repeat |
| `GET /meetings/:id/result` | The same reply, at any later time |

### Instructions

    {"do": "insert", "at": PLACE, "section": {"heading": "…", "text": "…", "subsections": […]}}
    {"do": "repeal", "section": "4.2"}
    {"do": "move", "section": "4.2", "to": PLACE}
    {"do": "replace", "section": "4.2", "heading": "…", "text": "…"}

In a sequential code, a place is `{"before": "7"}`, `{"after": "7"}`, `{"into": "7"}` (as its last
subsection) or `"end"`. A repeal or a move takes the subsections along, and a replacement leaves them
alone. References in the new wording use the old numbering too. To cite a section that the meeting
inserts, write `section ___`, and the draft asks for its number. In a fixed code, an ordinance may
instead cite the sections that it inserts by the numbers that it gives them.

### Rulings

A clash lists its instructions, where `27-1#2` is the second in ordinance 27-1. A ruling lists the
ones to keep, in order, and may give each a new place. The clash's others are set aside.

    {"revision": 5, "clash": 1, "keep": [{"instruction": "27-2#1"}, {"instruction": "27-1#2", "place": "end"}]}

### Commits

A `digest` depends on all of `text` and `table`, and on nothing else. If a commit names one that isn't
the digest of what would be saved, or was saved, the reply is 409 `stale_revision`, and nothing
changes. A commit may leave it out, and then goes by its revision alone. After an upgrade, that can
save text that no preview showed, since a new version may make another draft at the same revision.

## Fixed codes

A code's `numbering` is `"sequential"` unless it's loaded as `"fixed"`, and no meeting changes that. This
example uses the shell functions above, and needs a server that has no meetings yet. So start one with
another `DATA` folder, and set `TOKEN` again.

    api /editions --json '{"numbering": "fixed", "sections": [
      {"number": "6", "heading": "Animals"}, {"number": "6.04", "heading": "Pets"},
      {"number": "6.04.010", "heading": "Dogs"}, {"number": "6.04.020", "heading": "Cats"},
      {"number": "6.04.030", "heading": "Hens"},
      {"number": "9", "heading": "Fines", "text": "See sections 6.04.010 through 6.04.030."}]}'
    M=/meetings/$(api /meetings --json '{"title": "March"}' | field '["id"]')
    api $M/ordinances/27-1 -X PUT --json '{"instructions": [
      {"do": "insert", "at": {"as": "6.04.025"}, "section": {"heading": "Bees",
        "subsections": [{"number": "6.04.025.1", "heading": "Hives"}]}}]}'
    api $M/commit --json '{"revision": 1}' | field '["text"]'

Every section keeps its number, and section 9 reads "See sections 6.04.010, 6.04.020 and 6.04.030."

**A fixed number** is parts of one to nine digits, joined by dots. It's kept and cited as written, zeros
included. Each section comes inside the one whose number is its own without the last part, and
siblings' last parts rise, as whole numbers. Numbers with letters or hyphens, such as 6.04.010A or
12-3, can't be loaded.

**A place** is always `{"as": "6.04.025"}`, for an insertion, a move or a ruling. That's inside the
section that was 6.04 before the meeting, with the last part 025, so if 6.04 becomes 6.12 it's
6.12.025. `{"as": "7"}` is at the top level. Each subsection of an inserted section gives a `number`
that carries on from the `as` number, and those of a moved section keep their last parts. A repeal or a
move leaves a gap, and any ordinance of the meeting may reuse that number.

**Clashes** are as for a place `into` the parent, but sharing a parent is no clash. `same_number` lists
each instruction that puts a section at a number that two or more would have, where 025 and 25 are the
same. A ruling has to set some aside or give them new places.

**References** follow their sections, whoever takes over the numbers, and a range takes in no newcomer.
A number in a gap is one that no section had.

### An ordinance's own numbers

An ordinance's own numbers are those that it gives to the sections that it inserts, by `as` or by a
subsection's `number`. In the headings and texts that it inserts or replaces, an own number, spelled
just as it was given, means that inserted section. It does so even if an old section had that number.
- A plain reference to own numbers gets no question. It may have parts, as in "6.06.010(a)", and a list
  may mix own numbers with old sections' numbers. It's written with the numbers that its sections end
  up with, as when the parent moves or a ruling gives a new place. It's in `rewrites` if its words change.
- A range between own numbers is taken in the same way, if it runs forward and one instruction inserts
  both ends. Any other range with an own number at an end gets a question.
- An own number still gets a question if, in the old numbering, it names, covers or lies under a
  repealed section. So does any reference that runs on to one that no section had, as in "section
  6.06.010, Dogs, and 6.06.020".
- A reference that's doubtful or runs on gets a question if it has an own number whose section ends up
  with another, as "section 6.06.010 of this chapter" does when a ruling makes 6.06 into 6.07. It has the
  reason that it would have for any other change, here `other_law`.

Own numbers settle nothing in a doubtful reference, in `section ___`, in old wording or in a sequential
code. Nor is a number an ordinance's own if it's given only by a move or by another ordinance, if the
ordinance gives it twice, or if its insertion is set aside. All of those are read in the old numbering,
so a plain reference to an inserted section by a number in a gap gets a `no_such_section` question.

## How references are read

A reference is "section", "subsection", "sec." or "§", or a plural of one, followed by numbers, lists
and ranges, as in "sections 2.1(a), 4 through 9 and 12". A span of parts, such as "7(a)-(c)" or "7(a)
through (c)", belongs to its section's number. A reference is plain unless it's doubtful or runs on.
NOTES.md has the finer rules, including which reason a question gets when several apply.

### Plain references

A plain reference is rewritten to point to the same provisions as before, even if a range has to become
a list. It goes to a clerk in these cases:

| Reason | When it's given |
|-|-|
| `repealed` | It takes in a section that the meeting repeals. |
| `moved` | A section moves into or out of what it cites, or from one group of a choice into another. |
| `no_exact_words` | No new wording is sure to mean the same, as when a range in a choice would be broken up. |
| `no_such_section` | It has a number that no section had, and that number is newly adopted or could be affected. |
| `relative` | It has a whole number in brackets, and that section's subsections are renumbered. |

**A choice** is a list with "or", "nor" or "and/or", and each of its groups has to keep its own sections.
So "sections 2 through 3 or 5 through 7" goes to a clerk when a section is inserted after 5. "Sections 4
or 5" does when 5.1 moves into 4, though "sections 4 and 5" doesn't.

**A number that no section had lies under a section** if that matches its leading parts, as whole
numbers, and no other matches more of them. So 9.2, 9.0 and 09 lie under 9, 5.2.4 lies under 5.2, and
99.1 lies under none. Unless own numbers settle it, a reference with such a number is never rewritten
without a clerk. Whether it's plain or not, it goes to one if the meeting repeals or renumbers that
section, which is then in the question's `old_sections`.

**A whole number in brackets**, directly after a section's number as in "section 5(2)", may be
subsection 5.2 or a paragraph of 5's own text. Whether it's plain or not, the reference goes to a clerk
if the meeting changes the last part of the number of any section inside that one, at any depth. It
needs no clerk when 5 just becomes 6. A lettered part, as in "5(b)", is always a paragraph.

### Doubtful references

A doubtful reference may mean something other than the sections that it names. It's never rewritten
without a clerk. It goes to one if the meeting could affect it, and otherwise it's left alone. A bracket,
quotation mark or dash just ahead of one of the words below doesn't hide it, as in "[Ord. 12, Sec. 7]".

**It may be relative** (`relative`), as "subsection 2" is, which doesn't say of what.

**It may imply a range** (`implied_range`), as "section 4 et seq." and a plural with one number do. So
does "between sections 4 and 9", which is one reference even if it says "section" twice. That goes to a
clerk if the meeting could affect a section from one number to the other.

**It may be to another law** (`other_law`), as in "chapter 4", "Ord. 12, Sec. 4" or "section 4 of the
Vehicle Code". It also may be if one of the next six words of its sentence is Act, Code, Charter,
Constitution, Statutes or Township, with a capital first letter, as in "section 7, Government Code".
"This Code", "the City Code", "the Municipal Code" and "this Municipal Code", in any case, don't count.

**One of its numbers may not be a section's** (`unclear_number`). That's so if its first or last number
has a unit ("this section 10 days before") or a hyphenated word ("section 10-day notice"), or is a
paragraph's label, which starts a line and has "." or ")" behind it. It's also so if a number is joined
to the word "section", as in "example.org/section7.html", though "§7" and "Sec.7" are plain. The units
are %, percent, dollars, cents, minutes, hours, days, weeks, months, years, business, calendar, working,
inches, feet, miles, acres, square and "or more".

### References that run on

A reference runs on if, later in its sentence, either:
- before any further reference, "and", "or", "through" or "thru" comes directly ahead of a number
  that a section had before the meeting, as in "sections 4 and 7, Dogs, and 9, Cats" (an own number
  counts too); or
- "through", "thru", "up to" or "and including" comes directly ahead of the next reference, which
  then joins it, as in "section 4, Dogs, through section 9".

It also runs on if "up to", "up to and including" or an unusual dash (`--`, U+2010 to U+2012 or a
minus sign) is all that stands between it and a section's number or the next reference, as in
"sections 2 and 4--9". A range or list that goes straight on from its last number is part of it, as the
9 is in "sections 4, Dogs, and 7 to 9".

It can run on more than once. A sentence ends at a full stop that's followed by white space, or at
the end of the passage. The whole stretch, from the opening word to the last such number, is one
doubtful reference, and none of it is rewritten without a clerk. It's one question if the meeting
inserts, moves, renumbers or repeals any section from the earliest that it names to the end of the
latest, or if "et seq.", a relative "subsection 2" or a number that no section had would send it to a
clerk without running on. Otherwise it's left alone. The reason is `runs_on`, or `other_law` where
that fits too, and an answer replaces the whole stretch.

### Exempt phrases

"Section 8 housing" looks like any other reference, so the chief clerk lists such phrases as exemptions.
A phrase has to match exactly, and "federal Section 8" doesn't match in "federal Section 8.1". A reference
is exempt if its opening word and all of its section numbers lie in a phrase, whatever brackets follow, as
in "federal Section 8 (housing vouchers)". One that's only partly in a phrase, as in "apply section 7 to
Section 8 housing", is doubtful, with the reason `unclear_number` unless it's in doubt anyway.

### Needless questions

These rules lean toward asking, so a clerk will get some questions about wording that was never in danger:
- The words only look like an amount or a label, as in "section 7 business licenses", "section 7-related",
  or a "section 7." whose line happens to break ahead of the 7.
- They only look like a list or a range, as in "section 4 allows 2 or 3 dogs", "a conflict between section
  4 and section 9" or "section 7 to Section 8 housing".
- They only look like another law's name, as in "section 4—of course—applies".
- Any one section of a choice would do, as in "any of sections 2 or 5 through 7".
- Another law's section has the same number as an own one, as in "section 6.06.010 of the County Code".

## Limits

A code is loaded with up to 50,000 sections, in 32 MiB. A meeting has up to 2,000 instructions, in
16 MiB, and an ordinance may take 4 MiB. At that size, with 150,000 references, a draft or a commit
takes about 3 seconds and 300 MB, in either numbering. Tens of thousands of references that each span
the whole code take up to a minute, and so does one that lists 300,000 numbers. A draft is given up
after 2 minutes.

## What's proved, and what's only tested

The proofs start from the references and own numbers that the program finds. Finding them is only
tested, and so is telling which references are exempt, doubtful or run on. So no proof stops a missed
reference from going stale, or other words that are mistaken for a reference from being renumbered.
[What to proofread](#what-to-proofread) lists the known cases, and src/draft_rules.stet states what a
draft has to be.

These are proved of every draft:
- Apart from its references, an old section's heading and text stay the same, byte for byte. If an
  instruction replaces the section, it gets the adopted wording instead. That an inserted section gets
  its adopted wording is only tested.
- Only plain references change without a clerk. One that's doubtful or runs on keeps its words until a
  clerk answers, and then gets just that answer.
- A reference gets a question if it names or covers a repealed section, or has a number under one, even
  if another section takes the number. One that runs on gets a question for a repeal anywhere from one
  section that it names to the end of another. Catching a repeal inside a range whose end no section
  had, as in "sections 2 through 99", is only tested.
- A plain reference to old sections that gets no question covers the same provisions as before. That's
  proved of the reference as a whole. The order of its numbers is only tested, and so are its other
  words, such as "and", or which number has the "(a)".
- A plain choice that gets no question keeps each of its items and the words that join them, and each
  item to old sections covers, by itself, the same provisions as before. Telling that a list is a choice
  is only tested.
- In a plain reference that gets no question, each own number is written as the number of an added
  section, and the rest of its list covers the same provisions as before. That section is one that
  the same ordinance inserts, at or under the insertion's final place. That it's the right subsection
  of the insertion is only tested.
- Any other reference that gets no question is left as it is. Either it still covers the same
  provisions, or each section that it names, or has a number under, keeps its number. Any own
  number in it is still the number of the section that it was given to.
- An ordinance's own numbers count only in the sections that it inserts or replaces.
- No two sections share a number, and each number is its parent's with one more part. In a sequential
  code, siblings' last parts count up from 1. That each section is in the right place is only tested.
- A fixed code stays fixed, and a sequential one stays sequential.

These are proved of the steps around a draft:
- There's no draft while a clash is listed, and a commit is only prepared from a draft whose questions
  all have answers.
- A commit saves the meeting's draft, word for word and with the same numbers, and only while the
  meeting is at the revision that the chief clerk approved. If the commit names a digest, it's the
  digest of that draft's preview.
- No route changes an open meeting's ordinances, rulings, answers or exemptions without giving it a
  new revision or ending it, and a revision never goes back.
- No route changes an edition or a committed meeting. A commit adds exactly one edition. One meeting
  is in progress at a time, and once there's a meeting, only a commit adds an edition.
- The table gives each old section its old number, and the number of the section that it became. Its
  headings, and its rows for inserted sections, are only tested.

These assume that the store keeps rows as its authors say. They don't say that a request succeeds, or
that a clerk is only asked when there's a need.

These are checked on every call:
- A rewritten reference covers just the old sections that it did before, and no new ones but their
  subsections and those that its own numbers mean. Otherwise it goes to a clerk. It's proved that no
  rewrite escapes this check. Each group of a choice is checked in the same way, by itself.
- In a fixed code, each insertion's place holds as many new sections as it gave numbers to, and no old
  one. It's proved that no own number escapes this check.
- Each rewritten passage is read back, and has to yield the references that were meant.
- Each old section is placed once, unless it's repealed or left inside one that is. It's proved that no
  draft escapes this check.
- In a fixed code, siblings' last parts rise, which is why no two sections share a number there. And a
  section's number only changes if an instruction moves it, or one that it's inside. It's proved that
  no draft escapes these checks.
- Only the chief clerk adds an edition, a ruling or an exemption, the open meeting cites the edition
  in force, and a discarded meeting leaves no papers.

These are only tested:
- Reading prose. Generated passages try spans of parts, titles inside lists and ranges, the names of
  other laws, the labels and amounts that follow a list or an opening word, "between", the marks ahead
  of a word, and each kind of dash and white space.
- That the words of an exempt phrase stay as they are. It's proved that a reference which is found to
  overlap one isn't plain. Generated passages put references, joining words and brackets around one.
- Which section a number lies under, and a question's reason and `old_sections`.
- That `rewrites` lists every change that's made without a clerk.
- Which numbers an ordinance gives just once, and which ranges between own numbers get a question.
- Which numbers are taken when a code is loaded, or in a place or an inserted subsection.
- What "subsection 2", "section 4 et seq.", "between sections 4 and 9" or "section 5(2)" may take in.
  The proofs read them as just the sections with those numbers.
- What lies inside a range whose end no section had, and that an insertion or a move sends a reference
  that runs on to a clerk.
- Finding clashes, following rulings, placing each section, an inserted section's wording, and that
  no clerk is asked needlessly about a plain reference. Generated meetings are compared with a
  separate model. They vary the numbering, the outline, the forms of reference, the adopted wording,
  the given numbers that it cites, the rulings' new places and the answers, and a second meeting
  follows the first.
- When a ruling or an answer lapses, which answers are taken, and that each is for just one reference.
- That a meeting's stored papers are what its draft is built from, and that the preview, the commit's
  reply and the editions show the same text. Generated sequences of requests try this, with crashes.
- That two previews share a digest just if they have the same text and table, which also rests on
  SHA-256, and that a repeated commit is held to its digest.
- Who may call each route, and that a commit goes through once, despite races, crashes and disk faults.
