// Finds which of the 104 standard digital squelch (DCS) codes can open each other's squelch.

pub module

must be proved
must not panic

part word, code
