{
  "sigla": ["A", "B", "C"],
  "base": "A",
  "passage": "And God said let there be light and there was light",
  "notes": "And (1)] B om.\nlight (1)] B C: a lamp\nand there … light] C lac.\nwas] B add.: great\n"
}
