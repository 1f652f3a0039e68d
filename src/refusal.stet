// A request that the console turns down. The reason is a sentence for the designer to read.
pub data Refusal { reason: Text }

pub fn Refusal.new(take reason: Text) -> Refusal { Refusal { reason } }

// `newer` says which serial a paste's is behind.
pub fn stale_export(serial: u32, newer: Str) -> Refusal {
  Refusal(
    "this export's serial, {serial}, is behind {newer}; "
      + "paste a fresh export, or raise the serial if this one really is served"
  )
}
