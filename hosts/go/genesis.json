{
  "sigla": ["א", "ב", "ג", "ד"],
  "base": "א",
  "passage": "וַיֹּאמֶר אֱלֹהִים יְהִי אוֹר וַיְהִי־אוֹר׃ וַיַּרְא אֱלֹהִים אֶת־הָאוֹר כִּי־טוֹב",
  "notes": "אור (1)] ב ד: מָאוֹר\nאלהים (2)] ב ליתא\nוירא … טוב] ג לקונה\nטוב] ב נוסף: מְאֹד\n"
}
