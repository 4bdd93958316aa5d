// Gathers the rules that compare several calls, with a file for each group in README.md's "What's
// proved". A rule about one call is a claim on that function. The package's users can't import any
// of these files.

// The line in pass_lottery.stet only covers what that file imports, which leaves out these.
must be proved

import ./proved/lottery
import ./proved/one_plan
import ./proved/plans_in_a_row
import ./proved/preferences
