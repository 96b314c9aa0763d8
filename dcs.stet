// Finds which of the 104 standard digital squelch (DCS) codes can open each other's squelch.

pub module

must be proved
must not panic
must terminate

import u128 { U128 }

part word
part code
part code_set
part alias
part site
part globe
part bounds
part site_tree
part site_index
part directory
part group
part link
part flag
part free_code
part standing
part repair
part proofs/code_set, proofs/site_tree, proofs/free_code, proofs/repair
