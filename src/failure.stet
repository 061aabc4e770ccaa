// Why a command stopped, and how it exits.

pub table Stage | exit_code: u8 {
  refused       | 1
  cannot_start  | 2
  output_lost   | 3
}

pub data Failure { stage: Stage, message: Text }
