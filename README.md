# May This Story Run

A UDP server that says whether a news item may be published in a region now.
