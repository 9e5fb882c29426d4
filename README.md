# Make the Month Last

A relay that paces Arctic schools' sessions against a monthly satellite data allowance.
