// The reasons for which a command stops, other than a failure of the disk or a damaged page.

pub type Problem =
  | needs_layout
  | needs_allowance
  | needs_allowance_to_protect(needed: Int)
  | different_layout
  | no_such_record(index: Size, count: Size)
  | nothing_to_verify
  | not_finished
  | has_job_file
  | missing_ecc_file
  | no_room(peak: Int, allowance: Int)
  | no_room_to_protect(needed: Int, allowance: Int)
  | no_room_for_both(needed: Int, allowance: Int)
  | changed
  | bad_catalog
  | wrong_label
  | bad_stretch(index: Size)
  | found_damage(stretches: Size)
  | needs_repair
  | lost_pages(count: Int)
  | wrong_size(expected: Int)
  | wrong_stage
  | bad_job_file
  | wrong_job_file
  | missing_job_file
  | bad_ecc_file
  | wrong_ecc_file
  | wrong_size_for_ecc_file(expected: Int)
  | old_format
  | old_ecc_file
  | busy

pub Problem is Shown {
  fn text(self) -> LogLine {
    match self {
      :needs_layout => "a flat file needs --layout"
      :needs_allowance => "starting a job needs --allowance"
      :needs_allowance_to_protect(needed) =>
        "the file needs {needed} bytes to be protected, and that needs --allowance"
      :different_layout => "the job began with a different layout"
      :no_such_record(index, count) => "there's no record {index + 1}, as the file has {count}"
      :nothing_to_verify => "a flat file has no checksums to verify"
      :not_finished => "only a finished page file can be protected"
      :has_job_file => "there's a .job file, and an unfinished job can't be repaired"
      :missing_ecc_file => "there's no .ecc file to repair it from"
      :no_room(peak, allowance) =>
        "the job needs {peak} bytes at its peak, and the allowance is {allowance}"
      :no_room_to_protect(needed, allowance) =>
        "the file needs {needed} bytes to be protected, and the allowance is {allowance}"
      :no_room_for_both(needed, allowance) =>
        "converting and protecting needs {needed} bytes, and the allowance is {allowance}"
      :changed => "another program has changed the file since it was measured"
      :bad_catalog => "the catalog doesn't match the label"
      :wrong_label => "the file is damaged: its label seems to be another file's"
      :bad_stretch(index) => "stretch {index + 1} doesn't have the records that were measured"
      :found_damage(count) => "found damage in {count} of the stretches"
      :needs_repair => "the file is damaged, so keep its .ecc file and run `repair`"
      :lost_pages(count) => "{count} of the pages couldn't be rebuilt"
      :wrong_size(expected) => "the page file should have {expected} bytes"
      :wrong_stage => "the frontier isn't where the file says, as if it was copied during a job"
      :bad_job_file => "the .job file is damaged, or isn't one of repage's"
      :wrong_job_file => "the file doesn't match the .job file beside it"
      :missing_job_file => "the file is partly converted, and its .job file isn't beside it"
      :bad_ecc_file => "the .ecc file is damaged, is another file's or isn't a regular file"
      :wrong_ecc_file => "the .ecc file seems to be another file's"
      :wrong_size_for_ecc_file(expected) => "the .ecc file seems to be another file's, unless this one's size should be {expected} bytes"
      :old_format => "the file is in an older format: reverse it with the repage that converted it"
      :old_ecc_file => "the .ecc file is in an older format: use the repage that made it"
      :busy => "another command is busy with the file"
    }
  }
}

pub fn Problem.exit_code(self) -> u8 {
  match self {
    :needs_layout | :needs_allowance | :needs_allowance_to_protect(_) | :different_layout => 2
    :no_such_record(_, _) | :nothing_to_verify => 2
    :not_finished | :has_job_file | :missing_ecc_file => 2
    :no_room(_, _) | :no_room_to_protect(_, _) | :no_room_for_both(_, _) => 3
    :changed | :bad_catalog | :bad_stretch(_) | :found_damage(_) | :wrong_size(_) => 4
    :wrong_stage | :bad_job_file | :wrong_job_file | :missing_job_file | :old_format => 4
    :bad_ecc_file | :wrong_ecc_file | :wrong_size_for_ecc_file(_) | :old_ecc_file => 4
    :wrong_label | :needs_repair | :lost_pages(_) => 4
    :busy => 5
  }
}
