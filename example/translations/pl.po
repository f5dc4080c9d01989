msgid ""
msgstr "Content-Type: text/plain; charset=UTF-8\n"

msgid "Quit"
msgstr "Wyjdź"

msgid "Your sword is blunt."
msgstr "Twój miecz jest tępy."
