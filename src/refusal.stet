// Why a request wasn't carried out. The client gets "ERR", the reason's name and the detail.

pub type Reason =
  | unknown   // There's no such command.
  | bad       // An argument is missing, malformed or out of range.
  | missing   // There's no such study or parcel, or no study is open.
  | exists    // A parcel already has that name.
  | overlap   // A parcel already has some of that ground.
  | unready   // The study lacks something that an estimate needs.
  | illegal   // The turbines that were given break a rule.
  | withheld  // The answer would show more land as worth less.
  | stopped   // The work was ended before it was done.
  | full      // One of the server's size limits would be passed.

pub data Refusal { reason: Reason, detail: Text }

pub fn Refusal.new(reason: Reason, detail: Str) -> Refusal { Refusal { reason, detail } }
