# A Letter in the Rain

A game in a web page, written in Stet. SPEC.md has the idea.
