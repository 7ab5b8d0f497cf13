// Why a call wasn't carried out. A client acts on the code, and a person reads the message.
import json { Json }

pub type Code =
  | bad_call  // it isn't a call, or one of its fields is missing or out of range
  | bad_plan  // the plan contradicts itself
  | started   // work that has started would have to move
  | no_room   // no schedule was found that fits the crews' calendars
  | missing   // the call names something that doesn't exist
  | conflict  // the plan or the trial isn't in the state that the call assumes
  | full      // the server has no room for it
  | closing   // the server is ending the connection
  | unsure    // the disk or the server failed, and a write may or may not have been saved

pub data Refusal is Json { code: Code, message: Text }

pub fn refuse(code: Code, take message: Text) -> never fails Refusal {
  fail Refusal { code, message }
}

pub fn refuse_closing() -> never fails Refusal { refuse(:closing, "the connection is closing") }
