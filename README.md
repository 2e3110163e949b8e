# bitfont

Builds binary bitmap fonts, and cuts them down to the characters that a product needs.
