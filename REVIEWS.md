# Reviews

## 2027-01-07, at 1934a40

### What was tried
All of it went through the built server.
- About 120 passages of ordinary and odd prose, in both numberings, with exemptions, own numbers and
  rulings. All the bugs below came from these.
- 8,000 random meetings with random rulings. None gave a server error, and 54,000 lists and ranges that
  got no question still covered the same sections, by a separate count.
- Strangers, a clerk on the chief clerk's routes, a dismissed clerk, malformed uploads, six commits at
  once, a commit racing an upload, restarts after a kill, and repealing the whole code. Nothing was wrong.
- 49,000 sections in 31 MiB, with 147,000 questions, all answered and committed. No request took over 5
  seconds, and the peak was 420 MB. Rulings slow down as they add up: the 300th took 1.1 seconds.

### Bugs, worst first
In each, the draft had no question and the commit saved the text shown. Unless a case says otherwise,
the code is sequential, with sections 1 to 12, the passage is section 1's text, and the meeting's one
instruction inserts a section after 5.

1. **A deadline or a size that follows the word "section" is renumbered.**
   - Input: "Give the notice required by this section 10 days before the hearing."
   - Right: the text stays, or a clerk is asked. SPEC.md lets no wording change but references, and
     "sections 4 and 10 days" does get a question for its unit.
   - Got: "…required by this section **11** days before the hearing."
   - Likewise, "No fence may have a section 8 feet high" became "9 feet high", the label in "As used in
     this section\n7. Dog means dog." became 8, and "https://example.org/section7.html" became
     "section8.html". Exemptions only help a clerk who has already found each such phrase.

2. **An exempt phrase is rewritten when brackets follow its number.**
   - Input: the exemption "federal Section 8", and "Rent under federal Section 8 (housing vouchers) is
     income."
   - Right: the text stays. The phrase matches exactly and in whole words, as NOTES.md asks, and it
     does stay in "Rent under federal Section 8 is income."
   - Got: "Rent under federal Section **9** (housing vouchers) is income."
   - The next paragraph's label does it too: "(a) rent under federal Section 8; and\n(b) wages."

3. **A new chapter's doubtful reference to its own section is left behind when a ruling renumbers it.**
   - Input: the fixed code 6, 6.04, 6.04.010 to 6.04.040, 6.08, 6.08.010 and 9. Ordinances a and b each
     insert as 6.06. Only b's has a subsection, 6.06.010, and b's text is "See section 6.06.010 of this
     chapter." A ruling keeps both, with b#1 as 6.07.
   - Right: a question. Own numbers don't settle a doubtful reference, but README.md says that one "goes
     to a clerk if the meeting could affect it", and this meeting makes its section 6.07.010. With b
     alone, where the number is right, there is a question.
   - Got: 6.07 reads "See section **6.06.010** of this chapter.", and there's no such section. Without
     "of this chapter", it's rightly rewritten.
   - If an old section has the number, the reference ends up pointing to that. Insert as 6.08 with its
     own 6.08.010, and rule it to 6.10: "section 6.08.010 of this chapter" stays as it is.

4. **A dash between two clauses is read as a range, and the sentence is reworded.**
   - Input: "Kennels follow section 4—section 9 does not apply." (" - " does the same.)
   - Right: "…section 4—section 10 does not apply.", or a question, as NOTES.md has for "section 4 to
     section 9", which may also be two references.
   - Got: "Kennels follow **sections 4, 5 and 7 through 10** does not apply."

5. **"Between section 4 and section 9" takes in a repealed section, and no clerk is asked.**
   - Input: "between section 4 and section 9", and the meeting repeals 6.
   - Right: a question, by rule 2 of NOTES.md. "Between sections 4 and 9" gets one.
   - Got: "between section 4 and section 8". In a fixed code, "between section 6.04.010 and section
     6.04.040" gets no question when 6.04.020 is repealed or 6.04.025 is inserted.

### For the owner to decide
Each of these was seen, with no question. README.md or NOTES.md names the gap, or one like it.
- **An exception is left in the old numbering.** "Sections 4 through 9, other than 7" became "sections 4,
  5 and 7 through 10, other than 7", which now excepts the wrong section. So did "(except 7)" and
  "excluding 7". Should these go to a clerk, as ", except 7" does?
- **Other laws' numbers are changed:** "CEQA Guidelines section 7", "Res. 4, Sec. 8", "Title 5, section
  7", "section 7, Zoning Ordinance" and "section 7, Gov. Code" each went up by one.
- **An amount is changed:** "apply sections 4 and 5 to 10 parks" became "sections 4, 5 and 7 to 11 parks".
- **A repeal is missed.** With 6 repealed: "section 4, Dogs, and also 6", "section 4, Dogs, and 6.2" and
  "section 4, Dogs, to section 9". With 6.04.020 repealed: "section 6.04.010 through .030".
- **A reference goes stale:** "subsection (2) of section 5" and "section 5 (2)" when 5.2 becomes 5.3, and
  "subsec. 7", "Section No. 7" and "sections 2, 4, Dogs, 9, Cats" when 7 and 9 are renumbered.
- **A slip in new wording is committed** if the reference is doubtful. A new 6.06 may say "section
  6.60.010 of this chapter", though no section has that number before or after the meeting.
- **An own number takes over an old reference** (the second open question in NOTES.md). An ordinance
  moves 6.04.030 to 6.08.020, inserts a new 6.04.030, and restates section 9 with its "see section
  6.04.030". That now means the new section and isn't in `rewrites`, while the same words in old wording
  become "6.08.020". Should a clerk be asked?
