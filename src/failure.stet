// Why a run can't start, or didn't end well, in words for the reader.

pub data Failure { message: LogLine }

pub fn notebook_failure(reason: LogLine) -> Failure {
  Failure { message: "can't use the notebook: {reason}" }
}
