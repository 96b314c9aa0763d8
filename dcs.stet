// Finds which of the 104 standard digital squelch (DCS) codes can open each other's squelch.

pub module

must be proved
must not panic
must terminate

import u128 { U128 }

part word, code, code_set, alias, site, globe, site_index, directory, link, repair
part proofs/code_set, proofs/repair
