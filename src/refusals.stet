// Each refusal that has an error code of its own, for the client's program to go by. A plain 400
// that only one check gives is written beside that check.
import error { Error }
import ./ordinances { Misfit }
import ./outline { Outline }

pub fn has_meetings() -> Error {
  error.conflict("once there's a meeting, only meetings change the code", code: "has_meetings")
}

pub fn no_code() -> Error { error.conflict("load the code first", code: "no_code") }

pub fn meeting_open() -> Error {
  error.conflict("commit or discard the open meeting first", code: "meeting_open")
}

pub fn committed() -> Error {
  error.conflict("the meeting has been committed", code: "committed")
}

pub fn not_committed() -> Error {
  error.conflict("the meeting is still open", code: "not_committed")
}

pub fn too_many_instructions(most: Int) -> Error {
  error.conflict("a meeting has at most {most} instructions, in 16 MiB", code: "meeting_full")
}

pub fn too_many_rulings(most: Int) -> Error {
  error.conflict("a meeting has at most {most} rulings", code: "meeting_full")
}

pub fn stale_revision() -> Error {
  error.conflict(
    "the meeting isn't at that revision, so read its draft again",
    code: "stale_revision",
  )
}

pub fn stale_digest() -> Error {
  error.conflict("that isn't the digest of the meeting's text and table", code: "stale_revision")
}

pub fn has_clashes() -> Error {
  error.conflict("the chief clerk has to rule on the clashes first", code: "has_clashes")
}

pub fn has_questions() -> Error {
  error.conflict("a clerk has to answer the draft's questions first", code: "has_questions")
}

pub fn no_such_question() -> Error {
  error.conflict("isn't one of the draft's questions", code: "no_such_question")
}

pub fn misfit_answer() -> Error {
  error.bad_request("doesn't match the draft's numbering", code: "no_such_section")
}

pub fn misfit_instruction(misfit: Misfit) -> Error {
  if misfit is :no_such_section(_) {
    error.bad_request("{explanation_of(misfit)}", code: "no_such_section")
  } else {
    error.bad_request("{explanation_of(misfit)}")
  }
}

// In a sequential code, a ruling's place gets a plain 400 even if it cites no section.
pub fn misfit_ruling(misfit: Misfit, outline: Outline) -> Error {
  if outline.is_fixed() {
    misfit_instruction(misfit)
  } else {
    error.bad_request("{explanation_of(misfit)}")
  }
}

table explanation_of(misfit: Misfit) -> Literal {
  :no_such_section(_) => "cites a number that no section had before the meeting"
  :needs_as           => "has to give its place by `as`, since the code's numbers are fixed"
  :not_fixed          => "can't give a number to a section, since the code's numbering is sequential"
  :malformed          => "has an `as` number that isn't parts of one to nine digits, joined by dots"
  :outermost_numbered => "can only give a `number` to the inserted section's subsections"
  :out_of_sequence    => "has to give each subsection a `number` that's inside its parent's, in rising order"
}
