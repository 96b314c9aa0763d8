# dcs

A Stet package that finds which of the 104 standard digital squelch (DCS) codes can open each other's squelch.
