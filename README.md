# ferry

Moves files through terminal connections that swallow control characters, clear the top bit or cut
long lines.
