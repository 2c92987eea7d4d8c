// Why a command that was well formed couldn't be carried out.

pub table Refusal | reason: Str {
  busy            | "wait for the press, or stop it"
  interrupted     | "another client stopped or retracted the press"
  overload        | "back off until the force is within the limit, and then reset"
  not_raised      | "retract the press before changing the carton"
  no_test         | "no test has been run"
  too_early       | "that is past the next sample to be taken"
  no_lot          | "there is no lot with that name"
  no_specimen     | "the lot has no specimen with that number"
  in_lot          | "the carton in the press is already in a lot"
  no_room         | "there is room for 100 lots of 100 specimens"
  too_few         | "a stack needs three collapsed or unbroken specimens"
}
