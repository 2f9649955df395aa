Ê]cf€~3mÚ»ðOžºƒƒSATx¹ÇÇÙûþžÍSƒ+