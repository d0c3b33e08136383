// Why input was refused, in words for the scheduler.
pub data Problem { message: Text }

pub Problem is Shown {
  fn text(self) -> Text { @message }
}
