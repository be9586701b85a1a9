// A failure that came too late to stop a change. Any other leaves the store as it was.
import io
import ./page { Damaged }

pub data LateFailure { cause: Cause, outcome: Outcome }

pub type Cause = damage(Damaged) | disk(io.Error) | output(io.Error)

pub table Outcome | words: Str {
  saved           | "the change was saved"
  maybe_saved     | "the change may have been saved"
}

pub fn LateFailure.message(self) -> Text {
  cause = match @cause {
    :damage(damage) => damage.message()
    :disk(error) | :output(error) => error.unquoted()
  }

  "{cause}; {@outcome.words}"
}

// Runs `work`, which uses the store after a change has been saved.
pub fn after_saving<T: Owned>(work: fn() -> T fails Damaged | io.Error | LateFailure) -> T {
  work() catch e {
    fail match e {
      Damaged(damage) => LateFailure { cause: :damage(damage), outcome: :saved }
      io.Error(error) => LateFailure { cause: :disk(error), outcome: :saved }
      LateFailure(late) => late
    }
  }
}
