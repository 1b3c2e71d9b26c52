// Why a date was refused.
pub type DateProblem = unknown_form | no_such_date | missing_zone | ambiguous_zone | unknown_zone

DateProblem is Shown {
  fn text(self) -> Text {
    match self {
      :unknown_form => "it isn't in a known form"
      :no_such_date => "there's no such day or time"
      :missing_zone => "it has no time zone"
      :ambiguous_zone => "its zone has more than one meaning, so write an offset such as +0100"
      :unknown_zone => "its zone isn't known, so write an offset such as +0100"
    }
  }
}
