expect printable("a\u{1b}[2J\nb") == "a?[2J\nb"
