// Where a question stands. The server works it out, so a device's clock makes no difference.

pub table Status | label: Str           | tone: Literal {
  waiting        | "Waiting"            | "primary"
  overdue        | "Deadline passed"    | "danger"
  built          | "Fallback built"     | "warning"
  to_build       | "Ready to build"     | "success"
  to_redo        | "Rework to do"       | "danger"
  finished       | "Built as answered"  | "settled"
  confirmed      | "Fallback confirmed" | "settled"
  redone         | "Rework done"        | "settled"
  withdrawn      | "Withdrawn"          | "settled"
}
