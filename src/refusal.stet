// Why a request was refused. The terminal gets "ERR", the case's name and its explanation.
pub table Refusal | explanation: Str {
  unknown         | "there's no such command"
  usage           | "an argument is missing, extra or out of range"
  already_open    | "the restaurant is already open"
}

pub fn Refusal.reply(self) -> Text { "ERR {@name}: {@explanation}" }
