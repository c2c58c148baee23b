// The reasons that the rules give for refusing a change.

pub table Refusal   | message: LogLine {
  already_converted | "the file has been converted already"
}
