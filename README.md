# bandplan
A Stet package that checks a band plan's channels against the blocks that an operator is licensed for.
