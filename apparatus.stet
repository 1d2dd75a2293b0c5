// Reads an edition's notes on how its manuscripts differ.
