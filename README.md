# runninglevel

A Stet package for an editable sequence of gains and losses, applied to a level with a floor and a ceiling.
