// What a plan decides for one pass. Both the code and the published steps say it this way.

// A tracked pass has a station and an antenna. An unseen one had nobody in its line.
pub type Outcome = tracked(Text, Int) | unseen | busy
