{
  "sigla": ["A", "B", "B2", "B3", "C"],
  "corrects": {"B2": "B", "B3": "B2"},
  "base": "A",
  "passage": "In the beginning God created the heaven and the earth",
  "notes": "beginning] B: start\ncreated] B: made; B2: formed\nheaven] B om.; B3 txt.\nand … earth] B lac.\n"
}
