expect parse("") == []
expect parse(" Left rrC\tback ") == [:left, :right, :right, :click, :back]
expect parse("light") == [:light]
expect parse("ff lfet") fails UnknownWord { word: "lfet" }
expect parse("é") fails UnknownWord { word: "é" }
