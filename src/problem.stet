// The reasons for which a command stops, other than a failure of the disk.

pub type Problem = changed

pub Problem is Shown {
  fn text(self) -> LogLine {
    match self {
      :changed => "another program has changed the file since it was measured"
    }
  }
}

pub fn Problem.exit_code(self) -> u8 {
  match self {
    :changed => 4
  }
}
