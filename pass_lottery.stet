// Lets ground stations agree, without talking, on which of them takes each contested pass.

pub module

must be proved
must not panic
must terminate

import ./shared_key

pub type SharedKey = shared_key.SharedKey
