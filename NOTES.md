# Notes

## What must always hold
1. A reference is rewritten whole or not at all, and then points to the same provisions as before,
   even if a range becomes a list. Without a clerk, no rewrite changes which groups of sections an
   "or" chooses between.
2. A reference to a repealed section, or to a number under one, always goes to a clerk, wherever in a
   list or range that stands, and even if another section takes its number.
3. An ordinance's own number stands for the section that it inserts, and only in that ordinance's
   wording. If the section ends up with another number, the reference is rewritten to that number or
   goes to a clerk.
4. Apart from numbers, references and adopted changes, no wording changes. The words of an exempt
   phrase never change without a clerk.
5. Every adopted instruction is applied to the section that had its number before the meeting, unless
   the chief clerk sets it aside or gives it another place, to resolve a clash. No other section is
   lost, doubled or moved.
6. Only the chief clerk commits, only when nothing is left to resolve, and only the draft that they saw.
   A commit that names a digest saves just the text and table that were previewed with it, or nothing.
7. A meeting is applied once, and a committed edition never changes.
8. In every edition, siblings' last parts rise, so no two sections share a number.
9. In a fixed code, a section's number changes only if an instruction moves it, or moves a section that
   it's inside. No meeting changes a code's numbering from fixed to sequential, or back.

## Other rules

### Codes and instructions
- The code can be loaded again only while there are no meetings.
- A sequential code has no gaps. A gap is entered as a section headed "Reserved".
- A number in a request has at most 200 bytes, an insertion nests at most 20 levels, and a meeting has
  at most 2,000 rulings.
- An inserted section takes its number from `as`, and can't give a `number` of its own. If a ruling gives
  it another place, its subsections keep their last parts.
- An ordinance gives a number twice if two of its insertions or moves give it, as whole numbers, even if
  a ruling then sets one aside or gives it another place.
- A place beside a section that's moved or repealed means where that section used to be.
- "After 4" comes ahead of "before 5", and the two don't clash.
- An instruction or a ruling that cites a number that no section had gets 400 `no_such_section`. But for
  a ruling in a sequential code, the error is `bad_request`.

### Clashes and rulings
- These clash: two changes to one section (but not two repeals, or a move and a replacement), a change
  inside a repealed section, a move of a section into itself, and a place beside a section that moves.
- These clash only between ordinances: sharing a place, a place beside a repealed section, and a move
  out of a repealed section. They do so even if both ordinances make the repeal.
- Within an ordinance, sections that share a place keep their listed order. Those that a ruling puts in
  order in one place come after any others there. One that's sent to another place needs a new ruling if
  it shares that, even if it has been there before.
- A `same_number` clash's `section` is the parent, and there's none at the top level. Two moves of one
  section to one number are only a `same_section` clash.
- A ruling on a `same_number` clash is refused only if it leaves one with the same parent, last part and
  instructions. So one that keeps two of three at that number is taken, and leaves a clash between
  those two. So is one that sends them all to one other number.
- Uploading or withdrawing an ordinance drops the rulings on its instructions.

### What a reference takes in
- A reference follows a section that's replaced, or whose subsection is inserted or replaced. If a
  subsection is repealed, or is moved into or out of what's cited, the reference goes to a clerk.
- A range covers everything in reading order from its first section to the end of its last. A section
  that's inserted or moved between two of its sections isn't part of it.
- A range between parts of sections, as in "4(b) through 9(a)", goes to a clerk rather than be broken up.
  So does "section 4 to section 9", which may be two references, unless it says "inclusive".
- "Subsection 2" may mean section 2, or the subsection whose last part is 2 (in a fixed code, 02 or 002
  as well) of its own section, of any that it's inside, or of one that its passage cites. It goes to a
  clerk if it would point to other provisions under any of those readings, or if any subsection of its
  own section, of its parent or of a cited one is repealed, leaves or gets another last part.
- "Section 4.2 et seq." reaches to the end of section 4, and takes in a section that's inserted there.
- In a fixed code, "between sections 6.04.010 and 6.04.040" goes to a clerk if any section is inserted,
  moved or repealed from one number to the other, even if they're in gaps. A plural with one number, or
  "et seq." from a number in a gap, does so for any from there to the end of its parent. Read
  relatively, so does "between", a plural with one number, a range with an end in a gap, and a
  reference that runs on.
- Unless own numbers settle it, a reference to a number that no section had goes to a clerk if the
  meeting could change what it means, or if it's in newly adopted wording and is plain or has a blank.
  In a fixed code, "section 6.4.25" does so when a section becomes 6.04.025.
- A range that starts or ends at such a number takes in every section whose number falls inside, as
  "sections 2.2 through 5.99" and "section 4, Dogs, through section 99" do. In a fixed code, so does one
  that runs on from a gap to a bare number.
- A reference that runs on also names each section's number inside it that follows a comma, a
  semicolon, or a list or range word. So "sections 4, Dogs, 12, Hens, and 9" names 12, while "(Class 2
  dogs)" doesn't name 2. A number that lies under a section counts in such a place too. "1,000" isn't
  the number 1.

### Doubts and questions
- A list is doubtful if its last number has a comma ahead of it and a word behind, or starts a line
  after a semicolon, or if any number follows a comma once "and" or "or" has closed the list.
- Of the six words after a reference, a number is one, and so is "Anti-Dumping", but a lone dash isn't.
  A law's name in the reference's own brackets counts too, as in "section 7 (Government Code)".
- Where an exempt phrase matches only part of a word, as "Section 8 aid" does in "Section 8 aids", the
  reference is doubtful, with the reason `other_law`.
- If there are several doubts about a reference, the first of these gives the reason: "subsection 2"
  (`relative`); "et seq." or "between" (`implied_range`); "chapter", "article", a law's name just ahead or
  an "of" just behind (`other_law`); a plural with one number (`implied_range`); a law's name in the next
  six words (`other_law`); and a number that may not be a section's (`unclear_number`).
- For a plain reference, `repealed` comes before `moved` and `no_exact_words`, even in a choice. The old
  sections in a list with an own number give the reason that they would alone. The `relative` of "section
  5(2)" comes after every other reason.
- The question about a reference that runs on lists only the first 20 repealed sections that it spans,
  and each repealed or renumbered one that it has a number under.

### Answers and commits
- All answers lapse if the new numbering or an inserted section's wording changes, and one lapses if
  its passage or its question's words do. An answer holds for one meeting, while an exemption lasts.
- An answer's plain references have to exist in the draft, unless it repeats the reference's own words.
  It may keep an exempt phrase, and any number of a doubtful or mismatched reference, such as the 30 of
  "sections 4 and 30 days".
- An answer may have numbers under the draft's sections, such as 10.2 under 10, whenever its reference
  had one under an old section. A range between such numbers can't run backward.
- An answer may take 10,000 bytes, or twice the words that it replaces if that's more.
- A commit with a wrong digest gets `stale_revision` even if clashes or questions are left. While there's
  a clash there's no preview, so any digest is wrong.
