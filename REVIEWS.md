# Reviews

## 2027-01-07, at 1934a40

### What was tried
All of it went through the built server.
- About 120 passages of ordinary and odd prose, in both numberings, with exemptions, own numbers and
  rulings. All the bugs below came from these.
- 8,000 random meetings with random rulings. None gave a server error, and 54,000 lists and ranges that
  got no question still covered the same sections, by a separate count.
- Strangers, a clerk on the chief clerk's routes, a dismissed clerk, malformed uploads, six commits at
  once, a commit racing an upload, restarts after a kill, and repealing the whole code. Nothing was wrong.
- 49,000 sections in 31 MiB, with 147,000 questions, all answered and committed. No request took over 5
  seconds, and the peak was 420 MB. Rulings slow down as they add up: the 300th took 1.1 seconds.

### Bugs, worst first
In each, the draft had no question and the commit saved the text shown. Unless a case says otherwise,
the code is sequential, with sections 1 to 12, the passage is section 1's text, and the meeting's one
instruction inserts a section after 5.

1. **A deadline or a size that follows the word "section" is renumbered.**
   - Input: "Give the notice required by this section 10 days before the hearing."
   - Right: the text stays, or a clerk is asked. SPEC.md lets no wording change but references, and
     "sections 4 and 10 days" does get a question for its unit.
   - Got: "…required by this section **11** days before the hearing."
   - Likewise, "No fence may have a section 8 feet high" became "9 feet high", the label in "As used in
     this section\n7. Dog means dog." became 8, and "https://example.org/section7.html" became
     "section8.html". Exemptions only help a clerk who has already found each such phrase.

2. **An exempt phrase is rewritten when brackets follow its number.**
   - Input: the exemption "federal Section 8", and "Rent under federal Section 8 (housing vouchers) is
     income."
   - Right: the text stays. The phrase matches exactly and in whole words, as NOTES.md asks, and it
     does stay in "Rent under federal Section 8 is income."
   - Got: "Rent under federal Section **9** (housing vouchers) is income."
   - The next paragraph's label does it too: "(a) rent under federal Section 8; and\n(b) wages."

3. **A new chapter's doubtful reference to its own section is left behind when a ruling renumbers it.**
   - Input: the fixed code 6, 6.04, 6.04.010 to 6.04.040, 6.08, 6.08.010 and 9. Ordinances a and b each
     insert as 6.06. Only b's has a subsection, 6.06.010, and b's text is "See section 6.06.010 of this
     chapter." A ruling keeps both, with b#1 as 6.07.
   - Right: a question. Own numbers don't settle a doubtful reference, but README.md says that one "goes
     to a clerk if the meeting could affect it", and this meeting makes its section 6.07.010. With b
     alone, where the number is right, there is a question.
   - Got: 6.07 reads "See section **6.06.010** of this chapter.", and there's no such section. Without
     "of this chapter", it's rightly rewritten.
   - If an old section has the number, the reference ends up pointing to that. Insert as 6.08 with its
     own 6.08.010, and rule it to 6.10: "section 6.08.010 of this chapter" stays as it is.

4. **A dash between two clauses is read as a range, and the sentence is reworded.**
   - Input: "Kennels follow section 4—section 9 does not apply." (" - " does the same.)
   - Right: "…section 4—section 10 does not apply.", or a question, as NOTES.md has for "section 4 to
     section 9", which may also be two references.
   - Got: "Kennels follow **sections 4, 5 and 7 through 10** does not apply."

5. **"Between section 4 and section 9" takes in a repealed section, and no clerk is asked.**
   - Input: "between section 4 and section 9", and the meeting repeals 6.
   - Right: a question, by rule 2 of NOTES.md. "Between sections 4 and 9" gets one.
   - Got: "between section 4 and section 8". In a fixed code, "between section 6.04.010 and section
     6.04.040" gets no question when 6.04.020 is repealed or 6.04.025 is inserted.

### For the owner to decide
Each of these was seen, with no question. README.md or NOTES.md names the gap, or one like it.
- **An exception is left in the old numbering.** "Sections 4 through 9, other than 7" became "sections 4,
  5 and 7 through 10, other than 7", which now excepts the wrong section. So did "(except 7)" and
  "excluding 7". Should these go to a clerk, as ", except 7" does?
- **Other laws' numbers are changed:** "CEQA Guidelines section 7", "Res. 4, Sec. 8", "Title 5, section
  7", "section 7, Zoning Ordinance" and "section 7, Gov. Code" each went up by one.
- **An amount is changed:** "apply sections 4 and 5 to 10 parks" became "sections 4, 5 and 7 to 11 parks".
- **A repeal is missed.** With 6 repealed: "section 4, Dogs, and also 6", "section 4, Dogs, and 6.2" and
  "section 4, Dogs, to section 9". With 6.04.020 repealed: "section 6.04.010 through .030".
- **A reference goes stale:** "subsection (2) of section 5" and "section 5 (2)" when 5.2 becomes 5.3, and
  "subsec. 7", "Section No. 7" and "sections 2, 4, Dogs, 9, Cats" when 7 and 9 are renumbered.
- **A slip in new wording is committed** if the reference is doubtful. A new 6.06 may say "section
  6.60.010 of this chapter", though no section has that number before or after the meeting.
- **An own number takes over an old reference** (the second open question in NOTES.md). An ordinance
  moves 6.04.030 to 6.08.020, inserts a new 6.04.030, and restates section 9 with its "see section
  6.04.030". That now means the new section and isn't in `rewrites`, while the same words in old wording
  become "6.08.020". Should a clerk be asked?

## 2027-01-07, second review, at 879875a

The code is the same as in the review above, so its bugs still stand, and aren't repeated here.

### What was tried
All of it went through the built server.
- About 120 more passages, looking at what a range means once it's a list, and at the punctuation
  around a reference. All but the last bug came from these.
- 14,000 meetings, in chains, with uploads, corrections, withdrawals, rulings and rulings taken back
  all mixed. Each commit was checked against its preview and the meeting's record. Only bug 6 showed.
- 18,000 meetings with scrambled prose and answers, passages of 1 MB, 2,000 exemptions, moves that nest
  2,000 deep, and unknown or doubled JSON fields. None gave a server error.
- An upgrade from 1c2002c with a meeting half resolved, which kept its rulings, answers and digest. A
  journal that's cut short and a second server on the same data are both refused.
- 20,000 references that each span 50,000 sections took 36 seconds, within what README.md says.

### Bugs, worst first
In each, the draft had no question and the commit saved the text shown. Unless a case says otherwise,
the code is sequential, with sections 1 to 12, the passage is section 1's text, and the meeting's one
instruction inserts a section after 5.

1. **A choice between two groups of sections becomes a choice of any one section.**
   - Input: "A kennel must meet either sections 2 through 3 or 5 through 7."
   - Right: the two groups stay, as in "either sections 2 through 3 or 5, 7 and 8", or a clerk is asked.
     The same sections are named, but what the law requires has changed, and nobody adopted that.
   - Got: "A kennel must meet either sections **2 through 3, 5, 7 or 8**." The "or" has moved.
   - Likewise, "all of sections 4 through 6 or 9" became "all of sections **4, 5, 7 or 10**".

2. **A range loses its order, so fines that are given "respectively" go to other offenses.**
   - Input: "The fines under sections 4 through 6 are $10, $20 and $30, respectively." The meeting moves
     4 to the end.
   - Right: "sections 12, 4 and 5", or a question, so that each section keeps its fine. A written list,
     "sections 4, 5 and 6", does keep its order.
   - Got: "sections **4, 5 and 12** are $10, $20 and $30, respectively", so all three fines change.
   - If 4 moves to after 6, the fines change in the same way, but the words stay as they are, so
     nothing shows in `rewrites` either.

3. **An exempt phrase is rewritten when a reference and "to" come ahead of it.**
   - Input: the exemption "Section 8 housing", and "The city shall apply section 7 to Section 8 housing."
   - Right: "…section 8 to Section 8 housing.", or a question. The phrase matches exactly and in whole
     words, and it does stay in "…section 7 to all Section 8 housing."
   - Got: "The city shall apply section 8 to Section **9** housing."

4. **A bracket ahead of "between" hides a repeal.**
   - Input: "The kennel rules (between sections 4 and 9) apply." The meeting repeals 6.
   - Right: a question, by rule 2 of NOTES.md. "Between sections 4 and 9" gets one with no bracket.
   - Got: "The kennel rules (between sections 4 and 8) apply." A quotation mark or an unspaced dash
     ahead of "between" hides it too.

5. **A history note in square brackets is renumbered.**
   - Input: "[Ord. 12, Sec. 7]"
   - Right: a question. README.md says that "Ord. 12, Sec. 4" goes to a clerk, and in round brackets it does.
   - Got: "[Ord. 12, Sec. **8**]", which cites the wrong section of that ordinance.

6. **An earlier ruling reverses an ordinance's own order at another place.**
   - Input: ordinance a inserts A1 after 4, and then A2 after 8. Ordinance b inserts after 4, and c
     repeals 4. The chief clerk first rules on the `same_place` clash, keeping a#1 and then b#1. Then
     they keep both sides of each `landmark_repealed` clash, and give a#1 the place after 8.
   - Right: A1 and then A2. NOTES.md says that within an ordinance, sections that share a place keep
     their listed order, and no ruling ordered these two. That's the result without the first ruling.
   - Got: **A2 as section 9, and A1 as section 10**, with no clash left.

### For the owner to decide
Each of these was seen, with no question unless it says so. README.md or NOTES.md names the gap, or one
like it. "The fixed code" is the one in TICKET.md's cases.
- **An exemption is lost to a line break or a capital.** With "Section 8 housing" exempt, "Section
  8\nhousing" and "Section 8 Housing" both became 9. Should a near match go to a clerk?
- **Other laws' numbers are changed:** "section 7 of the City Code of Ethics", "section 7 of the Municipal
  Code of Chicago", "the Government Code (section 7)", "U.S. Const. art. 1, sec. 8", "(Ord. 12 (part),
  § 7)" and "The Fire Code is amended as follows: Section 7 is deleted." each went up by one. In "Section
  7 and Section 9 et seq. of the Vehicle Code", the 7 is rewritten and only the 9 gets a question.
- **A paragraph's letter after a dot leaves a reference half rewritten.** When 6.04 becomes 6.12 in the
  fixed code, "section 6.04.010.A to 6.04.030.B" became "section 6.12.010.A to 6.04.030.B", and "Sections
  6.04.030, 6.04.010.A, 6.04.020.B" kept its last number. A repeal of 6.04.020 is missed in both.
- **A chapter's list of contents goes stale.** "Sections:\n6.04.010 Dogs\n6.04.020 Cats" stays as it is
  when 6.04 moves or 6.04.020 is repealed. So does "See Title 6." when 6 becomes 7.
- **A repeal is missed.** With 6 repealed: "section 4 through the end of section 9", "beginning with section
  4 and ending with section 9", "section 4, Dogs, et seq." and, in section 7, "the preceding section".
  With 6.04.020 repealed: "sections 6.04.010, 020 and 030" and "section 020 of this chapter".
- **A new section is left out of its own ordinance's range.** An ordinance inserts 6.04.025, and replaces 9
  with "Breaking sections 6.04.010 through 6.04.040 is a misdemeanor." That's rewritten as a list without
  6.04.025, so the new offense has no penalty. Should a clerk be asked?
- **An answer may repeat its question's words,** so "section ___" can be committed with its blank, and a
  repealed "section 6" as it is, though it then points to the old 7. Should those answers be refused?
