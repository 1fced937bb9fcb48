# How Long Until Adoption

A command that estimates foster animals' chances of adoption over time, from a CSV file of intakes,
moves, adoptions, returns and transfers.
