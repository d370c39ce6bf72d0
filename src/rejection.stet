// Why a request was rejected. The client gets "ERR", the case's name and its explanation.
pub table Rejection | explanation: Str {
  unknown           | "there is no such command"
  auth              | "begin with AUTH and a valid token"
  denied            | "only gateways may report, and they may only report or ask FITTED"
  args              | "wrong number of arguments"
  bad_name          | "a name is 1 to 64 of A-Z a-z 0-9 - _ . /"
  bad_number        | "hours are 0 to 200000, and part numbers are 1 to 100"
  bad_parts         | "list 1 to 32 different kinds of part, each as kind=batch"
  no_unit           | "no such unit has been reported"
  no_part           | "no such part has been reported in this unit"
  no_data           | "no parts of that kind, market or batch have been reported"
  same              | "name two different batches"
  conflict          | "this contradicts an earlier report"
  too_many          | "a unit can have had at most 100 parts of one kind"
  too_long          | "a line has at most 8192 bytes"
  busy              | "try again later"
  down              | "this may not have been saved, so reconnect and send it again"
}

pub fn Rejection.reply(self) -> Text { "ERR {@name} {@explanation}\n" }

// After an unknown command, the client may be speaking some other protocol. After a report that
// wasn't saved, the ones behind it may depend on it.
pub fn Rejection.closes_connection(self) -> Bool { self is :unknown | :down }
