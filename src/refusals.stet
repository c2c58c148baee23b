// The reasons that the rules give for refusing a change.

pub table Refusal    | message: LogLine {
  unknown_file       | "the ledger has no such file"
  unknown_lot        | "there's no such lot"
  unknown_version    | "there's no such converter version"
  already_converted  | "the file has been converted already"
  other_layout       | "the file has been moved to another layout"
  other_programs     | "that version was used with another converter or verifier, so name a new version"
  wrong_lot          | "the file doesn't belong in that lot"
  already_sampled    | "the lot's sample has been drawn already"
  nothing_to_inspect | "the lot has no files left to inspect"
  wrong_sample       | "the sample doesn't meet the lot's plan"
  sample_not_open    | "that sample isn't open for verdicts"
  not_in_sample      | "the file isn't in that sample"
  not_in_lot         | "the file has never been in that lot"
  not_a_member       | "the file isn't in that lot"
  no_failure         | "the file has no such failure to answer"
  not_lost           | "the file's original isn't missing"
  not_waiting        | "only a waiting file can be dropped"
  recalled           | "that version has been recalled"
  stopped            | "the version is stopped, and has to be resumed or recalled"
  not_stopped        | "that version isn't stopped"
  not_accepted       | "the lot hasn't been accepted"
  still_waiting      | "the lot's waiting period isn't over"
  inspection_owed    | "a file in the lot is owed an inspection"
  already_retired    | "the lot has been retired already"
  removal_unsettled  | "a removal is under way"
  no_removal         | "no removal of that lot is under way"
  rejected_before    | "this version's lot for it was rejected, so it needs another version"
}
